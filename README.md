# Download It or Rebuild It

A TCP server that decides which derived game files a workstation should download and which it should rebuild.
