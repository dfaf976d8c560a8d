# Notes

## Open questions
- **May a protected reading be moved?** The spec only says that it's never deleted. Here it's never
  deleted, moved or shortened, so a plan that moves old readings leaves those out of `protect`.
- **Is the required amount extra space, or the space to end up with?** On a full disk they're the
  same. Here it's the space to end up with, so a second run sacrifices nothing more.
- **Does space that only root may use count?** Here it doesn't, as in the Avail column of `df`. If
  root has filled that reserve too, more is sacrificed than a logger that runs as root would need.
- **What if the whole ladder can't reach the target?** Here nothing is changed, since a mistyped
  amount would cost every file. The operator can overrule that.

## Rules that must always hold
1. A protected reading is never deleted, moved or shortened.
2. Nothing more painful is done while something milder could still be done.
3. Once there's enough space, nothing more is sacrificed, and "enough" is what the disk reports.
4. No file is sacrificed for nothing: one that has other hard links, or that the logger holds open,
   is left alone and counts for no space.
5. A moved file's original goes only after its copy is safely on the spare drive and has been
   compared with it. A shortened file keeps its newest part, even if the power fails.
6. It works with no free space at all.
7. Every file that's sacrificed is named.
