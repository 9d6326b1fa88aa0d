# Notes

## Rules that always hold
1. I'm never told to build a file before all of its inputs are verified, and no plan counts on starting a build before they're there and one of my cores is free.
2. If I rebuild a file and its checksum is wrong, it's downloaded instead, and my bad copy is never used as an input.
3. The plan that I'm given is never estimated to take longer than downloading every file that I asked for.
4. I'm only told that I'm done when every file that I asked for is verified.
5. Every piece that I'm sent is what the server published, and one that's damaged on the way doesn't count.
6. If every file that I asked for can be downloaded, I end up with them all, however slow or wrong my builds are, and whatever has happened to the files that I didn't ask for.
7. A file that was given up is never put in place, and never used as an input.
8. I'm dropped as silent after a minute of owing an answer and sending nothing, and no sooner.
9. I'm never left with fewer orders than cores while my plan has an unordered build whose inputs are verified, unless I've said `speed 0`.
10. A build is never late because it waited for a core, and one that's running and on time is never expected to take longer because other builds were slow.
11. A file that I ask for after `start` counts like any other from its `added` on, in all of these rules, and asking for it never has a verified file sent or built again.
12. The example never changes a file that I hold and didn't ask for.
13. Once the example has put a file in place, it has the published bytes, whatever another run in that folder does or has left running.

## Other rules

### Plans
- A plan downloads one file at a time, at the link speed that the workstation said last, and builds one on each core. Of several cores, a free one takes the build that has the longest chain of work ahead of it, once the builds that have been ordered have had their turns.
- If building would take exactly as long as downloading everything, nothing is built. Any other tie, on several cores, goes to the plan that cancels fewer builds.
- The plan that follows a `want` spares the builds that were ordered. It only cancels one if that's quicker than carrying on with the planned builds and downloading the new files. Every tie then goes to the plan that cancels fewer, on one core too, and even against downloading everything.
- After `cores` is lowered, a build that's still running is planned to run on, and the next one to wait until fewer than that many are running. One that has lost its core, and has been timed for under a second, is taken to be waiting.
- A new plan waits ten times as long as the last one took to make. Work goes on under the old one meanwhile, and the wait ends as soon as that work runs out.

### Ordering builds
- About a second of builds for each core is ordered ahead, up to 256 orders for each core and 4,096 in all. With several cores, orders follow the plan. If a build with little time to spare is waiting for an input, only builds of up to a quarter of a second are ordered ahead of it, and only that much for each core.
- While files download, enough builds are ordered to last until another order could get past the pieces, and half a second more, whatever those limits. Below about 400,000 bytes a second, that includes a waiting build for each core, however long. These extra orders stop at what the link carries in 30 s, so that a piece behind them can be answered within its minute.
- A file is built at most once in a session. After a failure, a wrong checksum or a cancel, it can only be downloaded, and any further report of its build is ignored. It isn't downloaded if it was only an input, and the new plan does without it.

### Timing builds
- Each build is timed from when a core is free for it and its order, and any cancel since, has reached the workstation. It's late once it has taken a quarter longer than expected, plus a second. It's then taken to be half done, and is canceled when a new plan does better without it.
- The build speed is measured from the times of accepted builds, and changes at most fourfold at a step. A plan that cancels any late builds halves it once.
- A `speed` line, or a higher measured speed, applies at once, but only to what's left of a running build. A lower measured speed only applies to builds that don't yet have both their order and a core, such as the one that takes over a slow build's core.

### Downloads
- A quarter of a second's worth of pieces may be unanswered, but at least 128 KiB and at most 256 pieces. On the slowest link, an order can wait 20 s behind them.
- After a damaged piece, its file is sent again from that piece on. A resumed download is always sent its last piece.
- If a file is given up while it's being built, that build is canceled at once. A file whose input was given up can still be downloaded, and other files can then be built from it.

### Silence
- An answer is owed from when the server begins to send its piece. Any byte from the workstation restarts the minute, even part of a line.
- A workstation that's dropped while a send to it is held up is reset, since `error silent` can't go in the middle of a piece. So is one that holds up a send for a minute by reading nothing, whatever it says meanwhile.

### The example
- An input that was downloaded or built along the way isn't put in place if anything else is there, even a folder, a broken link or a file that appeared during the run.
- It refuses to be asked for a name in .unverified/. At `done` it discards all that's there, even a killed run's download of some other file.
- If it's sent a piece whose name is absolute or has a `..` step, it writes nothing, says that the name is unsafe and exits with 1.
