# Notes

## Open questions about the spec
- **Which trace format?** The spec names none. We read the text that Linux's `strace -f` writes.
- **Is `read` or `mmap` a call that it "doesn't understand"?** We say no. Calls that are known to
  leave locks alone are passed over, since they would bury the list. Any other call is listed.
- **Are `F_OFD_SETLK` and `flock` record-lock calls?** Their locks belong to an open file, which
  several processes can share, and the spec has each lock held by one process. They are listed as
  not understood.

## Rules that must always hold
1. The overlap that I'm shown is exactly the bytes that are in both the refused range and the
   holder's range, and it's never empty.
2. Two processes never hold overlapping ranges at once when either holds a write lock.
3. Unlocking part of a held range leaves exactly the parts outside it.
4. A request that ended in an interruption never appears as held.
5. Every lock that stands in a request's way is named, and no lock that doesn't.
6. A call that isn't understood is listed with its line number, and never guessed at.
