# Notes

## Open questions
- **Who may download?** The spec names no accounts, so anyone who can reach the port can fetch every file that the recipes name, unencrypted. Listen only on a network that you trust.
- **Is a workstation believed?** The server can't see its disk. A file counts as verified when the workstation reports the checksum that the server has for it, so one that lies spoils only its own files.
- **Does the server have the derived files?** "Downloaded instead" needs that, so it does. It never runs a recipe itself, and doesn't start if a file is missing.

## Rules that always hold
1. I'm never told to build a file before all of its inputs are verified.
2. If I rebuild a file and its checksum is wrong, it's downloaded instead, and my bad copy is never used as an input.
3. The plan that I'm given is never estimated to take longer than downloading every file that I asked for.
4. I'm only told that I'm done when every file that I asked for is verified.
5. Every piece that I'm sent is what the server published, and one that's damaged on the way doesn't count.
6. However slow or wrong my builds are, I end up with every file that I asked for.
