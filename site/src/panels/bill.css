nav {
  display: grid;
  grid-auto-flow: column;
  grid-auto-columns: minmax(9.5rem, 16rem);
  justify-content: safe center;
  gap: 0.75rem;
  padding: 0.75rem 1.25rem 1rem;
  overflow-x: auto;
}

button {
  display: grid;
  grid-template: auto 1fr auto / 1fr;
  align-items: start;
  gap: 0.2rem;
  padding: 0.7rem 0.9rem;
  border: 1px solid var(--edge);
  border-radius: 0.7rem;
  background: var(--panel);
  text-align: start;
  white-space: normal;
}

button:hover { border-color: var(--haze) }
button[aria-pressed="true"] { border-color: var(--gold); background: #2a1c4a }
strong { font: 600 1.1rem var(--font-heading) }
[aria-pressed="true"] strong { color: var(--gold) }
span { color: var(--haze); font-size: 0.82rem; line-height: 1.3 }
small { color: var(--haze); font-size: 0.8rem; line-height: 1.2rem }
b { color: var(--gold); font-size: 1rem; font-weight: 400 }

@media (height < 500px) {
  span { display: none }
}
