.professor { transition: translate .6s, scale .6s; }
