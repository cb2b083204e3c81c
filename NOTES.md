# Notes

## Open questions
- SPEC.md doesn't say what language the traces are in. The releases are Go, so they're taken to be
  the tracebacks that Go's runtime prints.
- SPEC.md doesn't say whether "ambiguous" is about the release or the statement. Here it's about the
  release: a trace is certain when exactly one release fits it.

## Rules that must always hold
1. The release that really crashed is never ruled out.
2. A release is ruled out only with a named frame that contradicts its source.
3. Every release that no frame contradicts is listed. None is preferred to another.
4. Each trace is counted once, in exactly one group.
5. A trace that several releases fit is never counted as certain.
6. Crashes at the same statement are one group though its line has moved, and crashes at different
   statements are not.
