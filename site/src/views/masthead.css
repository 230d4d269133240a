header {
  display: flex;
  flex-wrap: wrap;
  align-items: center;
  gap: 0.75rem 0.9rem;
  padding: 0.8rem var(--gutter);
  background: var(--night);
}

.mark {
  display: grid;
  place-items: center;
  width: 2.5rem;
  height: 2.5rem;
  border-radius: 50%;
  background: var(--lamp);
  color: var(--night);
  font-size: 1.15rem;
}

hgroup { flex: 1 1 15rem; }
h1 { font-size: 1.4rem; line-height: 1.1; }
p { margin: 0; color: #a9c2bf; font-size: 0.85rem; }
select { width: auto; }
select, button { border-color: #ffffff38; background-color: #1b3a3d; }

/* It has room for two digits, so that Undo stays under the pointer. */
.morning-number { min-width: 5.2rem; text-align: center; }

@media (max-width: 30rem) {
  .morning-number { order: 1; width: 100%; text-align: start; }
}
