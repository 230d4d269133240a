section { --gap: 0.6rem; outline: none; }
header .hint { flex: 1 1 12rem; }
