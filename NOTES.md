# Notes

## Open questions about the spec
- **Does the other end already have a format?** SPEC.md names no code, marker or checksum, and asks
  for a matching encoder, so the format is this library's own. It won't talk to other modems.
- **How long is a short message?** The caller chooses a capacity for the link, and both ends have to
  use the same one. Every frame of a link has the same size, so that the next marker's place is
  known even when a whole frame has faded. A short message therefore takes as long as a full one.
- **What is a confidence value?** It's taken to be a signed byte: above zero for a 1, below zero for
  a 0, and zero for "no idea".

## Rules that must always hold
1. A clean transmission comes back byte for byte, whether it's inverted or not.
2. A frame that fails its checksum is never delivered.
3. One damaged marker doesn't end synchronization if the following marker arrives where expected.
4. A slip, an inversion or a false marker never costs me a clean frame that comes after it.
5. The repair counts are the numbers of bits that really were wrong or missing.
6. Nothing that the radio hears can crash the daemon, or make the decoder's memory grow.
