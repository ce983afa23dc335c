# radiolink

A library for a C relay daemon, which recovers messages from a stream of uncertain radio bits.
