# Download It or Rebuild It

A TCP server that decides which derived game files a workstation should download and which it should rebuild, so that its link and all of its cores are busy together. The workstation says what it holds, what it wants, how fast it is and how many cores it has. The server sends checked pieces and build orders, and makes a new plan when a build is slow or wrong, until every file is there.

## Try it
This publishes three collision hulls, and has the example workstation fetch them into tmp/mine. It needs Python 3.10.

    stet build
    mkdir -p tmp/published
    for name in car rock tree; do
      echo $name > tmp/published/$name.obj
      example/tools/hull tmp/published/$name.hull tmp/published/$name.obj
    done
    tmp/main --listen 127.0.0.1:7070 --files tmp/published --recipes example/recipes.txt &
    sleep 1
    example/workstation.py --link 10000000 --tools example/tools 127.0.0.1:7070 tmp/mine car.hull rock.hull tree.hull
    kill $!

The first line from the server is `plan 601 1200 3 2`: 601 ms in place of 1200 ms, by downloading two models and a hull, and building the other two hulls. With `--cores 4`, the example runs up to four tools at once, and it's `plan 301 1200 3 3`.

The example only replaces the files that you ask for. It can't tell an edited file from an old one, so **an old input is only updated by asking for it.** Until then, a build that needs it uses a published copy, which is kept in the folder's .unverified/ and discarded at `done`. An input that you lacked stays.

Runs in one folder take turns. A later one says on standard error that it's waiting, and begins once the earlier has ended. One that's killed holds up nothing, and its downloads resume. Its tools may run on, but each run builds in a folder of its own, and only a copy of a tool's output is put in place.

## Limits
- There's no sign-in or encryption. Anyone who can reach the port can fetch every file that the recipes name, so listen only on a network that you trust.
- A workstation is believed. A file counts as verified when it reports the right checksum, so one that lies spoils only its own files.
- The server holds every derived file. It never runs a recipe itself, and doesn't start if a file is missing.
- A wanted file whose download fails ends the session, even if it could be built. So does asking for a file that was given up.
- A search for a plan is stopped after five seconds of processor time. The plan is then to download everything, which cancels the ordered builds, even after a `want`.
- Estimates leave out the pieces on their way, though an order to build waits behind them: a quarter of a second's worth, or up to 20 s on the slowest link. Builds whose inputs are there are ordered far enough ahead to cover that, so a plan of a minute or more with only such builds ends within a tenth over its estimate. A build can't be ordered before its inputs are verified, so a long chain of short builds beside a download can still take longer by the clock than downloading would. A chain of 100 builds of 0.1 s is estimated at 10 s and takes 17 s, where downloading takes 12 s. Each step of a chain may also wait behind the builds that were ordered ahead of it.
- Estimates also leave out the protocol's own lines, which take about 170 bytes for a small file and 25 for a build, if names are short. Where those are over a tenth of what the link carries, as with files of under 2,000 bytes, a plan can run more than a tenth over. So can one whose orders alone would overload the link, since only 30 s of them go ahead of a piece.
- Ordering further ahead on a slow link leaves a new plan less freedom, since a build that it cancels can then only be downloaded. In simulated sessions on eight cores whose builds were slower than was said, that cost up to a quarter more time, though most were quicker.
- The server can't tell a hiccup from a slow machine, so other builds' slowness never lengthens the time expected of one that's running. On a machine that really is slow, a long build therefore runs until it's late itself, and only then is weighed against a download. A `speed` line applies to it at once.
- A workstation doesn't say when it starts a build, so if a lower `cores` crosses with orders, the server can't tell whether they had started. A build that has lost its core, and has been timed for under a second, is taken to be waiting. If it was running after all, the estimate is too long, a hang is noticed later, and the new plan can cancel it. Eight builds of 2 s, on eight cores lowered to one after half a second, had three canceled and took 9.5 s. With a round trip of over a second, a build that was waiting can be taken to be running, and so be late.
- Each caller keeps enough memory to plan the whole catalog, for as long as it's connected, and those that don't fit are told `busy`. For the largest catalog that's about 100 callers in 24 GiB, however little they want. The checksums in `part` lines aren't counted, and take 0.5 MB for each GiB that's resumed. Nor are `want` lines that are waiting to be read. The server holds enough of those to ask for every file once, so a workstation may send them all before it reads an answer. That's 26 MB for 100,000 of the longest names, and as much again for the answers.
- Planning 100,000 files for 256 cores takes from 0.6 to 2.2 times as long as for one, on the catalogs that were tried. It's longest where far more of them are then built.
- A changed file is only noticed when it's about to be sent, so a chain of changed files can take a plan for each. A chain of 100 cost 0.3 s, and one of 1,000 cost 38 s.

## Recipes
Each line of the recipes file is `OUTPUT TOOL WORK INPUT...`, and a line that begins with `#` is a comment. WORK is how many milliseconds the build takes on a reference machine of your choice, up to a day. An input can be another recipe's output. A name is a relative path of up to 255 bytes, with no spaces, colons or backslashes.

The `--files` folder has to hold every file that the recipes name, derived ones too, and not as symbolic links. Nothing else in it is served. The server reads them all at the start, so restart it to publish a change. It takes up to 100,000 files, 1,000,000 inputs and 1 TiB.

## The protocol
Each message is a line of words. A checksum (SUM) is SHA-256 in hex. Files are sent in pieces of 65,536 bytes, and an empty file has one empty piece.

The workstation begins with these, in any order until `start`:

| It sends | Meaning |
|-|-|
| `link BYTES_PER_SECOND` | Its link speed, from 10,000 to 10^12. Required. |
| `speed PERCENT` | How quickly one core builds, up to 1,000,000, where 100 is the reference machine. With 0, the default, it only downloads. |
| `cores N` | How many builds it runs at once, from 1, the default, to 256. |
| `have NAME SUM` | It holds this file. An unknown or out-of-date file is ignored. |
| `part NAME OFFSET SUM` | It holds this piece of an unfinished download. List a file's pieces in order, from 0. |
| `want NAME` | It needs this file. |
| `stat NAME` | The server answers `file NAME SIZE SUM`. |
| `start` | The session begins. |

From then on it follows the server, and keeps reading while it builds. A file stays out of its real place until `complete` or `accept`.

| The server sends | The workstation |
|-|-|
| `plan MS DOWNLOAD_ONLY_MS DOWNLOADS BUILDS` | Needn't act. These are the estimated time left, the time to download what it still wants, and the numbers of files in the plan. |
| `added NAME` | Needn't act. It answers a `want` that came after `start`. |
| `piece NAME OFFSET SIZE SUM`, then SIZE bytes | Saves the piece, and answers `got NAME OFFSET SUM` with the checksum of what it saved. It answers every piece, in order. |
| `complete NAME SIZE SUM` | Cuts the download to SIZE, and puts it in place. |
| `build NAME TOOL INPUT...` | Queues the build, and starts it in its turn, as soon as fewer than N are running. When it ends, it sends `built NAME SUM MILLISECONDS` or `failed NAME`. Builds may be reported in any order. |
| `accept NAME` | Puts the built file in place. |
| `reject NAME` | Discards the built file. |
| `cancel NAME` | Stops or drops that build. A report that's already on its way is ignored. |
| `done` | Has every file that it asked for, and can discard anything unfinished. |
| `error REASON [NAME]` | Is disconnected. |

It may send `link`, `speed` or `cores` again at any time, to get a new plan. Lowering `cores` stops no running build, though the new plan may cancel some.

It may also send `want NAME` at any time. Each is answered with `added NAME`, in the order sent, and from then on the file is wanted like any other. If `done` comes first, it was too late, and has to ask in a new session. If the file is already wanted or verified, nothing else happens. Otherwise a new plan follows, for the old and new files together, and several such lines may share one. The new file gets no special priority. The `have` and `part` lines still count, as does all that has arrived since, and builds that were ordered carry on unless the new plan does better without them. `have`, `part` and `stat` are `bad_line` after `start`.

| Reason | Meaning |
|-|-|
| `bad_line`, `no_link_speed`, `unknown_file NAME` | The line or the request was wrong. |
| `unexpected` | It answered a piece out of turn, or reported a build that wasn't ordered. |
| `damaged NAME` | The same piece of a wanted file arrived damaged five times. |
| `unavailable NAME` | The server's own copy of a wanted file has changed or can't be read. |
| `silent` | It sent nothing for a minute, before `start` or with a piece to answer. Nothing that the server sends restarts that minute. With no piece to answer, it may be silent for as long as it builds. |
| `busy`, `stopping` | Connect again later, and carry on with `have` and `part`. |

If a file that isn't wanted is damaged or unavailable in those ways, it's *given up*, and the session goes on under a new plan. For the rest of that session the file is neither sent nor built, and nothing is built from it. Its pieces that are on their way are answered as usual, and never complete it. A `want` for it gets `added`, and then the `damaged` or `unavailable` that it was spared. The server logs a changed or unreadable file either way.

## How it's built
- recipes, catalog and pieces read what's published.
- schedule orders the work and estimates its time, with timetable for when each core is free. pricing finds the builds that pay for their shared inputs, as a minimum cut. planner adjusts the price until the link and the processor finish together.
- For several cores, spreading starts long builds and chains early, and trimming takes out those that are too long for any number of cores.
- inventory knows which files are verified or given up. link, processor and pace track what's in progress, and session joins them, with no input or output. Its part replanning deals with the planner, and its part progress says why it can't stall.
- messages and talk put a session on a socket, and inbox holds what the workstation has sent and times its silence.

## What's proved and what's tested
The numbers are those of the rules in NOTES.md. All of the proofs share these gaps:
- They're about the server's record of a session. It believes the catalog's checksums and the workstation's, and can't see what's on the workstation's drive. Nothing is proved of the example workstation.
- They begin with a request or a report that has been parsed, and end with the server's decision. That the server acts on every line that it reads, and sends every order that it decides on, is only tested.
- They leave out time on the wire. An estimate takes a piece that has been sent to have arrived, and an order counts from when it's given. So a core can be idle while its order waits behind pieces, and a plan can take longer by the clock than downloading would (see Limits).
- They don't rule out a panic, which would end that connection.

Proved of files:
- A file is only verified by a matching checksum: of a held copy, of an ordered build, or of each of its pieces in turn. A piece counts only if it's the next of its file, and a `part` or a `got` has its checksum. `part` lines alone never verify a file. (5)
- A report that verifies a file is answered with `complete` or `accept` for that file. Neither is sent at any other time.
- A build is only ordered when all of its inputs are verified. (1)
- `done` is only said when every wanted file is verified. (4)
- A build that fails or has the wrong checksum is rejected, and calls for a new plan. After that or a cancel, only a download can verify the file, and further reports of its build are ignored. Each later plan downloads it, if it's wanted or is an input of that plan's builds. (2)
- Once a file is given up, it isn't verified, sent, ordered or planned for the rest of the session, and any build of it is canceled. (7)
- Only a file that the workstation asked for can end a session with `damaged` or `unavailable`. A wanted file is never given up. (part of 6)

Proved of asking partway:
- Each `want` that the server gets to before `done` is answered with `added`, if the name is known. The file is then wanted like any other, unless it was given up, which ends the session. No file is added or wanted without being asked for. (11)
- A `want` calls for a new plan if its file is neither wanted nor verified, and not otherwise. The server forgets nothing that has been sent, ordered or verified.
- A verified file stays verified, is in no later plan, and is never ordered to be built. That no more of it is sent under the plan that verified it is only tested. (11)

Proved of plans:
- A `plan` line has the chosen plan's estimate, and the time that the unsent bytes of the missing wanted files would take at the latest link speed. The first is never more than the second, or than downloading every wanted file whole, even if the search was stopped. (3)
- An estimate leaves time for the plan's downloads, one after another, and for each build to wait for its inputs and a free core. The exception is a build that's taken to be running already, on a core that a lower `cores` took back. The time allowed for each build is only tested. (1)
- Nothing is sent or ordered unless it's in the latest plan. A new plan cancels the ordered builds that it lacks, and no others.
- A plan halves the build speed once at most.

Proved of waiting:
- While the server counts fewer orders than cores, it orders a planned build whose inputs are verified before it waits or sends a piece. That leaves out `speed 0`, and files that were given up. That it counts only the builds in progress is only tested. (9)
- A build's timer only starts when there are fewer orders ahead of it than cores. (part of 10)
- Once a build is being timed, nothing but a `speed` line puts off when it's expected to end. That covers other builds' times, and the halving for a late one. That the same holds of a build which starts before it can be timed, and that plans and lateness go by that expected end, is only tested. (10)
- A session only waits when a piece is still to be answered, a new plan is coming, or a build is being timed. It only puts a plan off while a piece or a build is outstanding. (part of 6)
- Sending more pieces never gives a silent workstation more time. It has at least a minute from the first piece, and no deadline with no piece to answer. That it's then dropped is only tested. (part of 8)

Checked on every call:
- The search's plan brings every wanted file, and puts each build after its inputs. Otherwise the plan is to download everything. This check is proved.
- The search's plan also has to be estimated to beat downloading. After a `want`, a tie will do if it keeps an ordered build. On several cores, and after a `want`, ordered builds have to keep their turns. How ties and turns are checked is only tested.
- A piece is only sent if it has the checksum that it had when the server started. (5)
- At the start, each file in the catalog has the right number of piece checksums, and comes after its inputs.

Only tested:
- That every session ends with all its files (6): that a plan which is called for is made, waits end on time, a hung build is canceled, and replanning doesn't go on forever. A simulated workstation checks each order against what's on its drive. Its builds are slow, hung, failed and wrong, while any of its pieces are damaged up to four times, its reports are late, and it holds old files, resumes downloads, reconnects, asks for more files and changes its speeds and its number of cores. The files that it doesn't want may be unreadable, or damaged any number of times. A smaller one does much the same with real bytes, against the whole server, while those files are overwritten, cut short and deleted.
- That the fifth damaged arrival is the one that gives a file up, and that the builds which don't depend on it are still used.
- That a silent workstation is dropped after its minute, and no sooner (8). One whose build hangs pauses between lines and within them, and keeps its own account of the minute. slow/silence.py, which is run by hand, times it on real sockets that are read slowly or not at all.
- That the simulated workstation's builds are never late for time that they spent waiting for a core (10). If it lowers `cores`, that's for a round trip of under a second (see Limits).
- Working out build times and when a build is late, and the order in which a plan's work is done. That a plan whose inputs are held ends within a tenth over its estimate, on drawn links, cores and files. slow/clock.py, which is run by hand, times that on real sockets. Estimates can be far too short for a chain of short builds (see Limits).
- That `added` lines come in the order asked, and which error a `want` gets for a file that was given up.
- That the plan after a `want` only cancels a build if it's quicker than carrying on, with the new files downloaded. There may be some other plan, as quick, that cancels none.
- That plans are good. The search is a heuristic, and needn't find the best one.
- Reading the recipes, taking the checksums, parsing and wording the protocol's lines, and that lines and pieces reach the socket in order. That includes the answer to a report that's followed by an error.
- That a plan fits in the memory that's set aside for its connection.
- The example workstation, with several tools at once, tools that can't run and a connection that breaks. That it only changes the files that were asked for (12), in drawn folders with edits, links and other things in the way, and that crowds of runs in one folder all end with their files. That a program which a run left behind can't change a file, however that run ended (13).
- The built server, with each of these in turn: real tools, 200 callers at once, 100,000 files on one core and on 256, as many asked for partway or ordered at once, 1,000 changed inputs and a file of 4 GiB. A catalog of 1 TiB has only been tried by hand, where it took 11 minutes to start on four cores, and 530 MB.
