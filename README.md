# denoise
Separates real sequence variants from misreadings of commoner ones.
