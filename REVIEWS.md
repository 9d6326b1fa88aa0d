# Reviews

## 2027-01-09, of 17ba516
All of this was seen in the built server, on real sockets.

### Bugs
**1. Two runs of the example workstation in one folder leave a corrupt file, and both report success.** A second run is the only way that the example's user has to ask for one more file.
- Input: publish level.hull, which is 500 MiB of random bytes, and a small car.hull, with the recipes `level.hull hull 86400000` and `car.hull hull 86400000`. Then, with an empty folder `mine`:

      run="example/workstation.py --link 10000000 --tools example/tools 127.0.0.1:7070 mine"
      $run level.hull & sleep 0.4; $run car.hull; wait

- Right answer: mine/level.hull has the published bytes, or a run fails and says so. By rules 4 and 5, `done` means that every file is verified.
- What it did: the first run printed `complete level.hull` and `done`, and both exited with 0. The file had the right size, but its first 100 to 250 MB were zeros. That happened in 10 tries of 10. A later run downloads it again, but nothing tells the user to make one.

**2. On a slow link, the processor is mostly idle while files download, even with independent builds. The plan can then take longer than downloading everything.**
- Input: 180 files of 5,000 bytes, each with the recipe `hN t 1000 s`. The workstation has s, says `link 10000` and `speed 100`, and wants all 180. It reads at just that speed, and each build takes just its second.
- Right answer: about 60 s, as in the `plan 60000 90000 120 60` that it's sent. SPEC.md says that link and processor are kept busy together. README.md said that estimates come true for independent builds, and its limits only excuse chains.
- What it did: `done` came after 110 s, with no other plan. With `speed 0` it came after 90 s. Only 10 builds had ended when the last download did, at 60 s, and the link was idle for the other 50.
- The same, with other numbers:

  | Link | Files | WORK | Cores | Estimate | By the clock | Downloading |
  |-|-|-|-|-|-|-|
  | 10,000 | 300 of 10,000 bytes | 2000 | 1 | 200 s | 348 s | 300 s |
  | 50,000 | 600 of 20,000 | 500 | 1 | 134 s | 204 s | 240 s |
  | 50,000 | 1,500 of 100,000 | 500 | 8 | 91 s | 136 s | 3,000 s |
  | 100,000 | 1,200 of 20,000 | 200 | 1 | 120 s | 150 s | 240 s |
  | 1,000,000 | 1,000 of 200,000 | 500 | 1 | 143 s | 143 s | 200 s |

**3. The example deletes a wanted file whose name begins with `.unverified/`.** That's a minor one, since few would publish such a name.
- Input: the recipe `.unverified/x hull 86400000`, and a run of the example that asks for that file.
- Right answer: the file is in the folder, or the run fails.
- What it did: it printed `complete .unverified/x` and `done`, exited with 0, and left the folder empty.

### For the owner to decide
These look deliberate, and each can hurt a user.
- **An edited file that I didn't ask for can be overwritten.** I edited my car.obj, and had the example fetch only car.hull (`car.hull hull 100 car.obj`). With `--link 10000000` the published car.obj replaced my edits, with no warning or copy. With `--link 1000000000` they were left alone. Should a plan replace a file that I hold and don't want?
- **Idle callers can lock everyone out.** With 100,000 files and 975,000 inputs, 98 connections that each sent one `stat` left the next callers with `error busy`. A byte a minute keeps a connection, and there's no sign-in.
- **One changed file on the server can end a session that could go on.** A wanted file that had changed got `error unavailable`, though the workstation could have built it in 5 s. A `want` for an input that had been given up got `added m` and `error unavailable m`, partway through another download.
- **A `want` can cancel a build that was far quicker than its download.** Asking for the end of a chain of 100,000 recipes, at `speed 1000000`, stopped the search after 5 s. The plan went from 2 ms to 1,001 s, and the ordered build was canceled.
- **Lowering `cores` can cancel running builds.** Three of eight were canceled, as README.md says.
- **A chain of short builds beside a download runs late.** One of 100 was estimated at 10 s and took 17 s, as README.md says.
- **A chain of 1,000 changed inputs** took 1,001 plans and 81 s, for a file that downloads in 1 s.
- **Sending many `stat` lines before reading any answer hangs.** With 100,000 names of 47 bytes, the connection was reset after 61 s. NOTES.md allows that, but `want` lines may be sent in that way.

### Tried, with nothing found
- 600 random sessions in real time, with late `want` lines and held files, on 1 to 16 cores. Half had slow, hung, failed and wrong builds, damaged pieces, and changes of `link`, `speed` and `cores`. All ended with their files, no build came before its inputs, and no verified file was sent or built again.
- 960 first plans, against a separate scheduler with ten simple choices of builds. None was over 7% worse.
- Catalogs of up to 100,000 files, as pipelines, grids, chains and random graphs. Apart from the chain above, the slowest plan took 3.3 s.
- 300 sessions whose `want` lines raced with `done`, odd names, numbers and line lengths at their limits, and build times from 0 to 2^63 - 1.
- An input that was cut short, grown, or replaced by a link, a folder or a pipe. Bad, empty and repeated recipes.
- A shutdown during a build, a killed example that resumes, a line sent over 80 s, and a minute's silence.
