# Notes

## Open questions about the spec
- **"Hasn't changed since" when?** The drive is usually away when a stand-in is discarded, so the
  file is compared with how it was when its drive was last seen before that. A change in between
  also saves the file. That errs toward keeping it.
- **"A stand-in is never copied over real data"** is taken to bind this program. It can't stop a
  file manager that's told to drag a stand-in onto a drive and replace what's there.
- **Does a change mean any byte?** Reading whole drives of video would take hours, so a file is
  judged by its size, its times and samples of its contents.

## Rules that must always hold
1. A video is deleted only if I put its stand-in in Discard, and it's still there.
2. A video that has changed since I discarded it is kept, now and at every later sync.
3. Nothing is ever written over a real file, whether it's on a drive or I left it in the tree.
4. However often I rearrange while a drive is away, only the final result is applied.
5. Pulling a drive out, or losing power, loses no video and none of my rearranging.
6. Whatever still waits for a drive is listed.

## Other rules
