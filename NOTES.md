# Notes

## Open questions
- **Who may download?** The spec names no accounts, so anyone who can reach the port can fetch every file that the recipes name, unencrypted. Listen only on a network that you trust.
- **Is a workstation believed?** The server can't see its disk. A file counts as verified when the workstation reports the checksum that the server has for it, so one that lies spoils only its own files.
- **Does the server have the derived files?** "Downloaded instead" needs that, so it does. It never runs a recipe itself, and doesn't start if a file is missing.

## Rules that always hold
1. I'm never told to build a file before all of its inputs are verified.
2. If I rebuild a file and its checksum is wrong, it's downloaded instead, and my bad copy is never used as an input.
3. The plan that I'm given is never estimated to take longer than downloading every file that I asked for.
4. I'm only told that I'm done when every file that I asked for is verified.
5. Every piece that I'm sent is what the server published, and one that's damaged on the way doesn't count.
6. However slow or wrong my builds are, I end up with every file that I asked for.

## Other rules
- A workstation is taken to download one file and build one file at a time. Estimates leave out round trips and the protocol's own bytes.
- If building would take exactly as long as downloading everything, nothing is built.
- Inputs that were fetched or built along the way stay on the workstation.
- A file is built at most once in a session. After a failure, a wrong checksum or a cancel, it can only be downloaded. It isn't downloaded if it was only an input, and the new plan does without it. Any further report of its build is ignored.
- A build is late once it has taken a quarter longer than expected, plus a second. A change of speed applies only to what's left of a running build. A late build is taken to be half done, and is canceled when a new plan does better without it.
- The build speed follows the times of accepted builds, at most fourfold at a step, and is halved when a late build is canceled. The link speed is always what the workstation last said.
- A new plan waits ten times as long as the last one took to make. Work goes on under the old one meanwhile, and the wait ends as soon as that runs out.
- If the search for a plan takes five seconds of processor time, the plan is to download everything.
- The server takes as many callers at once as it has memory to plan the whole catalog for, and tells the rest that it's busy. That's about 100 in 24 GiB, for the largest catalog.
- After a damaged piece, its file is sent again from that piece on. A resumed download is always sent its last piece.
