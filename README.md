# Wide Load, Soft House

A clay house rides down the highway in colored terminal frames, keeping every dent it collects,
while its owner sleeps on inside.
