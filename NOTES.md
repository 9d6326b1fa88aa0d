# Notes

## Rules that always hold
1. I'm never told to build a file before all of its inputs are verified.
2. If I rebuild a file and its checksum is wrong, it's downloaded instead, and my bad copy is never used as an input.
3. The plan that I'm given is never estimated to take longer than downloading every file that I asked for.
4. I'm only told that I'm done when every file that I asked for is verified.
5. Every piece that I'm sent is what the server published, and one that's damaged on the way doesn't count.
6. If every file that I asked for can be downloaded, I end up with them all, however slow or wrong my builds are, and whatever has happened to the files that I didn't ask for.
7. A file that was given up is never put in place, and never used as an input.
8. I'm dropped as silent after a minute of owing an answer and sending nothing, and no sooner.
9. No plan counts on starting a build before its inputs are there and one of my cores is free.
10. I'm never left with fewer orders than cores while my plan has an unordered build whose inputs are verified, unless I've said `speed 0`.
11. A build is never late because it waited for a core.
12. Asking for another file never has a verified file sent or built again.
13. A file that I ask for after `start` counts like any other from its `added` on, in all of these rules.
14. The example never changes a file that I hold and didn't ask for.
15. Once the example has put a file in place, it has the published bytes, whatever another run in that folder does or has left running.
16. A build that's running and on time is never expected to take longer because other builds were slow.

## Other rules
- A workstation is taken to download one file at a time, and to build one on each core. Estimates leave out round trips and the protocol's own bytes.
- If building would take exactly as long as downloading everything, nothing is built.
- With several cores, a free one is planned to take the build that has the longest chain of work ahead of it. Builds that have been ordered keep their turns, and of two plans that take equally long, the one that cancels fewer is preferred, unless downloading everything is as quick.
- The plan that follows a `want` only cancels a build if it's quicker than carrying on with the builds that were planned, and downloading the new files. In that plan a tie goes to the one that cancels fewer, on one core too, and even against downloading everything.
- About a second of builds for each core is ordered ahead, up to 256 orders for each core and 4,096 in all. With several cores, orders follow the plan. If a build with little time to spare is waiting for an input, only builds of up to a quarter of a second are ordered ahead of it, and only that much for each core.
- While files download, enough builds are ordered to last until another order could get past the pieces, and half a second more, whatever those limits. That's 20 s on the slowest link. Below about 400,000 bytes a second, it also takes a waiting build for each core, however long. These extra orders stop at what the link carries in 30 s, so that a piece behind them can be answered within its minute.
- After `cores` is lowered, a build that's still running is planned to run on, and the next one to wait until fewer than that many are running.
- Inputs that were fetched or built along the way stay on the workstation, unless something else is in their place. To the example, that includes a folder or a broken link, and a file that appeared during the run.
- A file is built at most once in a session. After a failure, a wrong checksum or a cancel, it can only be downloaded. It isn't downloaded if it was only an input, and the new plan does without it. Any further report of its build is ignored.
- Each build is timed by itself, from when a core is free for it and its order, and any cancel since, has reached the workstation. It's late once it has taken a quarter longer than expected, plus a second. A `speed` line, or a higher measured speed, applies only to what's left of a running build. A lower measured speed doesn't apply to it at all, once it has its order and a core. The build that takes over a slow one's core hadn't started, so it follows the new speed. A late build is taken to be half done, and is canceled when a new plan does better without it.
- The build speed follows the times of accepted builds, at most fourfold at a step, and is halved once by a plan that cancels any late builds. `cores` doesn't change it. The link speed is always what the workstation last said.
- A new plan waits ten times as long as the last one took to make. Work goes on under the old one meanwhile, and the wait ends as soon as that runs out.
- If the search for a plan takes five seconds of processor time, the plan is to download everything, even after a `want`.
- An answer is owed from when the server begins to send its piece. Any byte from the workstation restarts the minute, even part of a line.
- A workstation that's dropped while a send to it is held up is reset, since `error silent` can't go in the middle of a piece. So is one that holds up a send for a minute by reading nothing, whatever it says meanwhile.
- A file that's given up may be in the middle of a build, if its damaged piece was sent under an earlier plan. That build is canceled at once.
- A file whose input was given up can still be downloaded, and other files can then be built from it.
- After a damaged piece, its file is sent again from that piece on. A resumed download is always sent its last piece.
- A symbolic link that I hold is left as it is by the example, so it shows the new bytes if I ask for the file that it leads to.
- The example refuses to be asked for a name in .unverified/. At `done` it discards all that's there, even a killed run's download of some other file.
