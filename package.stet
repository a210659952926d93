stet 55 sha384:26ddffcae810c9e652173bd82c143449b901fbec22662ef3d37be99e9c436ea6b13803723d2f2c6d0cbd96cded67af8a

// All that this program may access. If its code needs more, stet check says what to add.
limits src/main.stet
  may read args

// The lock table model, which knows nothing of traces or reports.
folder src/locks restricted

// Trace parsing, which turns the lines that strace writes into events.
folder src/strace restricted

// The replay, which applies a trace's events to processes, descriptors and lock tables.
folder src/replay restricted

// The report, which puts a replay's findings into words.
folder src/report restricted
