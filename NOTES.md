# Notes

## Open questions
- SPEC.md doesn't say how many stars are "enough". We ask for at least 8, and for more when the view is so crowded or blurred that 8 could line up by luck.
- SPEC.md doesn't say what an index has to match. We take it to be the sky that it was built from. An index doesn't depend on the camera.

## Rules that must always hold
1. A lookup finds every stored pattern that a full scan would find within tolerance, once each, and no others.
2. I'm told an orientation only when enough different stars confirm it. Otherwise I'm told that the craft is still lost.
3. A view of some other sky, or of nothing but specks, never gets an orientation.
4. A damaged index, or one that was built from another sky, is refused.
5. Turning the craft doesn't change how four stars are described.
6. With ten thousand stars and about a million patterns, indexing takes seconds at most and a typical solve milliseconds, despite jitter, missing stars and false specks.
7. A failed or interrupted command never leaves me half a file, and never overwrites the sky that it reads.
