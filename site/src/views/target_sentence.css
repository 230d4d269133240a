.target {
  display: grid;
  grid-template-columns: auto minmax(0, 1fr) auto;
  align-items: center;
  gap: 0.5rem;
  font-size: 0.85rem;
  font-weight: 400;
  white-space: normal;
}

input {
  width: 3.4rem;
  height: 1.5rem;
  min-height: 0;
  margin-right: 0.15rem;
  padding: 0 0.3rem;
  border-radius: 0.3rem;
  font-size: inherit;
}

input:invalid { border-color: var(--alarm); outline-color: var(--alarm); }
