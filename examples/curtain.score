# Curtain Up

part Flute
D5:4[f] F#5:8 A5:8 D6:4. C#6:8
B5:8 A5:8 G5:8 F#5:8 E5~:2
E5:4 G5:8[staccato] B5:8[staccato] E6:4. D6:8
C#6:8/3 B5:8/3 Bb5:8/3 A5:4 G5:4 E5:4
D5:4[f] F#5:8 A5:8 D6:4. C#6:8
B5:8 A5:8 G5:8 F#5:8 E5~:2
E5:4 F#5:8 G5:8 A5:4 C#6:4
D6:2.[fermata] r:4

part Clarinet in Bb
E4:4[f] G#4:8 B4:8 E5:4. D#5:8
C#5:8 B4:8 A4:8 G#4:8 F#4~:2
F#4:4 A4:8[staccato] C#5:8[staccato] F#5:4. E5:8
D#5:8/3 C#5:8/3 B#4:8/3 B4:4 A4:4 F#4:4
E4:4[f] G#4:8 B4:8 E5:4. D#5:8
C#5:8 B4:8 A4:8 G#4:8 F#4~:2
F#4:4 G#4:8 A4:8 B4:4 D#5:4
E5:2.[fermata] r:4

part Trombone
F#3:4[f] A3:8 D4:8 F#4:4. E4:8
D4:8 C#4:8 B3:8 A3:8 G3~:2
G3:4 B3:8[staccato] E4:8[staccato] G4:4. F#4:8
E4:8/3 D4:8/3 D4:8/3 C#4:4 A3:4 G3:4
r:1
r:1
r:1
D3:2.[fermata] r:4

part Piano
D2:4[mf] F#3+A3+D4:4 A1:4 F#3+A3+D4:4
G2:4 G3+B3+D4:4 A1:4 G3+A3+C#4:4
E2:4 G3+B3+E4:4 B1:4 G3+B3+E4:4
A1:4 G3+A3+C#4:4 E2:4 G3+A3+C#4:4
D2:4[mf] F#3+A3+D4:4 A1:4 F#3+A3+D4:4
G2:4 G3+B3+D4:4 A1:4 G3+A3+C#4:4
A1:4 G3+A3+C#4:4 E2:4 G3+A3+C#4:4
D2+A2+F#3+D4:2.[fermata] r:4
