canvas { width: 100%; aspect-ratio: 106 / 51; }
