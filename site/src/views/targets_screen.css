section { --gap: 0.6rem; outline: none; }
header .hint { flex: 1 1 12rem; }

.heading {
  display: -webkit-box;
  -webkit-box-orient: vertical;
  -webkit-line-clamp: 3;
  overflow: hidden;
  overflow-wrap: anywhere;
}

.standing { min-height: 1.7rem; font-size: 0.78rem; font-weight: 400; line-height: 1.25; }
.standing b { color: var(--foreground); font: 600 1.1rem var(--font-heading); }
progress { display: block; width: 100%; max-width: 11rem; }
