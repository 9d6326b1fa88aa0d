# Reviews
Bugs 1 to 5 have since been fixed, and the example no longer overwrites an edited file. Bugs 6 to 8 stand.

## 2027-01-09, of 17ba516
All of this was seen in the built server, on real sockets.

### Bugs
**1. Two runs of the example workstation in one folder leave a corrupt file, and both report success.** A second run is the only way that the example's user has to ask for one more file.
- Input: publish level.hull, which is 500 MiB of random bytes, and a small car.hull, with the recipes `level.hull hull 86400000` and `car.hull hull 86400000`. Then, with an empty folder `mine`:

      run="example/workstation.py --link 10000000 --tools example/tools 127.0.0.1:7070 mine"
      $run level.hull & sleep 0.4; $run car.hull; wait

- Right answer: mine/level.hull has the published bytes, or a run fails and says so. By rules 4 and 5, `done` means that every file is verified.
- What it did: the first run printed `complete level.hull` and `done`, and both exited with 0. The file had the right size, but its first 100 to 250 MB were zeros. That happened in 10 tries of 10. A later run downloads it again, but nothing tells the user to make one.

**2. On a slow link, the processor is mostly idle while files download, even with independent builds. The plan can then take longer than downloading everything.**
- Input: 180 files of 5,000 bytes, each with the recipe `hN t 1000 s`. The workstation has s, says `link 10000` and `speed 100`, and wants all 180. It reads at just that speed, and each build takes just its second.
- Right answer: about 60 s, as in the `plan 60000 90000 120 60` that it's sent. SPEC.md says that link and processor are kept busy together. README.md said that estimates come true for independent builds, and its limits only excuse chains.
- What it did: `done` came after 110 s, with no other plan. With `speed 0` it came after 90 s. Only 10 builds had ended when the last download did, at 60 s, and the link was idle for the other 50.
- The same, with other numbers:

  | Link | Files | WORK | Cores | Estimate | By the clock | Downloading |
  |-|-|-|-|-|-|-|
  | 10,000 | 300 of 10,000 bytes | 2000 | 1 | 200 s | 348 s | 300 s |
  | 50,000 | 600 of 20,000 | 500 | 1 | 134 s | 204 s | 240 s |
  | 50,000 | 1,500 of 100,000 | 500 | 8 | 91 s | 136 s | 3,000 s |
  | 100,000 | 1,200 of 20,000 | 200 | 1 | 120 s | 150 s | 240 s |
  | 1,000,000 | 1,000 of 200,000 | 500 | 1 | 143 s | 143 s | 200 s |

**3. The example deletes a wanted file whose name begins with `.unverified/`.** That's a minor one, since few would publish such a name.
- Input: the recipe `.unverified/x hull 86400000`, and a run of the example that asks for that file.
- Right answer: the file is in the folder, or the run fails.
- What it did: it printed `complete .unverified/x` and `done`, exited with 0, and left the folder empty.

### For the owner to decide
These look deliberate, and each can hurt a user.
- **An edited file that I didn't ask for can be overwritten.** I edited my car.obj, and had the example fetch only car.hull (`car.hull hull 100 car.obj`). With `--link 10000000` the published car.obj replaced my edits, with no warning or copy. With `--link 1000000000` they were left alone. Should a plan replace a file that I hold and don't want?
- **Idle callers can lock everyone out.** With 100,000 files and 975,000 inputs, 98 connections that each sent one `stat` left the next callers with `error busy`. A byte a minute keeps a connection, and there's no sign-in.
- **One changed file on the server can end a session that could go on.** A wanted file that had changed got `error unavailable`, though the workstation could have built it in 5 s. A `want` for an input that had been given up got `added m` and `error unavailable m`, partway through another download.
- **A `want` can cancel a build that was far quicker than its download.** Asking for the end of a chain of 100,000 recipes, at `speed 1000000`, stopped the search after 5 s. The plan went from 2 ms to 1,001 s, and the ordered build was canceled.
- **Lowering `cores` can cancel running builds.** Three of eight were canceled, as README.md says.
- **A chain of short builds beside a download runs late.** One of 100 was estimated at 10 s and took 17 s, as README.md says.
- **A chain of 1,000 changed inputs** took 1,001 plans and 81 s, for a file that downloads in 1 s.
- **Sending many `stat` lines before reading any answer hangs.** With 100,000 names of 47 bytes, the connection was reset after 61 s. NOTES.md allows that, but `want` lines may be sent in that way.

### Tried, with nothing found
- 600 random sessions in real time, with late `want` lines and held files, on 1 to 16 cores. Half had slow, hung, failed and wrong builds, damaged pieces, and changes of `link`, `speed` and `cores`. All ended with their files, no build came before its inputs, and no verified file was sent or built again.
- 960 first plans, against a separate scheduler with ten simple choices of builds. None was over 7% worse.
- Catalogs of up to 100,000 files, as pipelines, grids, chains and random graphs. Apart from the chain above, the slowest plan took 3.3 s.
- 300 sessions whose `want` lines raced with `done`, odd names, numbers and line lengths at their limits, and build times from 0 to 2^63 - 1.
- An input that was cut short, grown, or replaced by a link, a folder or a pipe. Bad, empty and repeated recipes.
- A shutdown during a build, a killed example that resumes, a line sent over 80 s, and a minute's silence.

## 2027-01-09, a second review, of 61f9632
The code is the same as above, so those bugs stand. This one looked elsewhere: at the plans after the first, at links and stopped tools on the workstation, and at a loaded server. All of it was seen in the built server, on real sockets.

### Bugs
**4. Killing the example leaves its tool running, and that can overwrite a file that the next run has verified.**
- Input: the recipe `x.hull hull 8000 m.obj`, and this tool, which opens its output before it computes:

      #!/usr/bin/env python3
      import sys, time
      with open(sys.argv[1], "wb") as out:
          model = open(sys.argv[2], "rb").read()
          time.sleep(int(model))
          out.write(model * 10_000_000)

  Publish an m.obj that says `8`, with its hull. Run the example for x.hull with `--link 1000000`, and stop it after 2 s with a plain `kill`. Restart the server with an m.obj that says `1`, and its hull, and run the example again in the same folder.
- Right answer: x.hull has the new bytes, and keeps them. Unlike in bug 1, there's only one run at a time.
- What it did: the second run said `done` and exited with 0, and x.hull was right. Five seconds later it held the old hull, with no warning. That happened in 5 tries of 5.

**5. One second's delay in a small build cancels a long build that's on time, so a job of 20 s takes 151 s.**
- Input: `level t 20000 s`, of 150,000,000 bytes, and `p0 t 100 s`, `p1 t 100 s` and `p2 t 100 s`, of 1,000,000 each. The workstation has s, says `link 1000000`, `speed 100` and `cores 4`, and wants all four. The small builds take 1.1 s each, as a tool might on a cold start, and level would take its 20 s. Every checksum is right.
- Right answer: `done` after about 20 s, as it is without the delay. Level was running and wasn't late, and only a second was lost. NOTES.md lets the speed change fourfold at a step, but that limit is there so that a hiccup doesn't put the processor out of use.
- What it did: at 1.1 s it sent a plan of 76 s, then at once one of 150 s, and `cancel level`. It downloaded level with every core idle, and `done` came after 151 s, in 5 tries of 5.
- One delayed build is enough. With `cores 2`, only p0, and a level of 70,000,000 bytes, it took 71 s. It also took 71 s with 100 small files, though the builds after the first were on time.

**6. The example doesn't cope with links in its folder.** Each case begins with a folder `mine`.
- **A wrong file, reported as done.** car.hull and van.hull used to be the same, and mine/van.hull is a symbolic link to car.hull. Publish a new car.hull, and ask for both. Both should have their published bytes, or the run should fail. It printed `complete car.hull` and `done` and exited with 0, and van.hull had the car's new bytes.
- **Every run downloads everything again.** mine/shapes is a symbolic link to a folder on the same drive. Ask twice for shapes/a.hull, of 20,000,000 bytes. The second run should get `plan 0 0 0 0`. It got `plan 2000 2000 1 0`, and the whole file again.
- **The file never arrives.** If that link leads to another drive, the file should be put there. Each run ended with a traceback, `Invalid cross-device link`, and exited with 1.

**7. The example's `cancel` doesn't stop a tool that's a script around another program.** That's a minor one.
- Input: `x.hull hull 100 m.obj`, of 30,000,000 bytes, with `--link 10000000`. The tool is a shell script with the lines `sleep 17.5` and `echo done`. Pipe the example into `cat`.
- Right answer: the build stops at `cancel`, as README.md says, and the command ends after about 3 s.
- What it did: it printed `cancel x.hull` and `done`, but `sleep` ran on, and the command ended after 17.6 s. A program that had really hung would be left running.

**8. The example downloads a file with certain names again on every run.** That's minor too.
- Input: a published name with a Japanese full-width space (U+3000), a zero-width non-joiner (U+200C) or a soft hyphen (U+00AD). Ask for it twice.
- Right answer: `plan 0 0 0 0` the second time, as for other names.
- What it did: `plan 1 1 1 0`, and another download.

### For the owner to decide
- **A broken tool can take three times as long as downloading.** Ten pipelines each had a source of 1 MB and steps of 2, 3, 4 and 5 MB, with WORK 100. The workstation wanted the last steps at `link 1000000`, and every build had the wrong checksum. All 40 were ordered and rejected, and each step was downloaded to try the next. It took 150 s, against 50 s with `speed 0`. Should the server stop using a tool that keeps going wrong?
- **The five-second limit on the search is reached by more than one long chain.** Take 300 layers of 300 files of 20,000 bytes, each built with WORK 10 from the file below it and a random one of that layer. The workstation has the first layer and wants the last, at `link 10000` on eight cores. It got `plan 600000 600000 300 0`, where building them all is 112 s of work for each core. Nothing tells it that the search was stopped. With 100 layers of 1,000 and four inputs each, the search took over 4 s, and was stopped once in six tries.

### Tried, with nothing found
- 96 sessions by the clock, on one core and four, with independent files, shared inputs, and pipelines that name an input twice. A `link` line every half second, the same or off by up to a fifth, cost at most 11%. With every build slow, hung or wrong, all ended with their files.
- 60 callers planning 100,000 files at once. All got the same plan within 25 s, and small callers waited 3.2 s at most. A shutdown in the middle of planning took 3.5 s, and left no caller without an answer.
- 300 callers with only 256 file descriptors. Each got `done` or `busy`, and no good file was called `unavailable`.
- Orders and runs of `added` lines that take a minute or more to cross the link, and a link 100,000 times slower than was said. None was dropped as silent.
- 90,000 wanted files that were held, ahead of a chain of 3,000 builds.
- Callers that close their sending side, want nothing, end lines with CRLF, speak HTTP, or send 500,000 lines behind a bad one.
- The published folder, and the example's, reached through a link. The example run in the published folder itself.
