.help {
  width: 48rem;
  max-width: calc(100vw - 1.5rem);
  border-color: var(--edge);
  background: var(--panel);
  color: #d9d0f0;
}

h2 { margin: 0; color: var(--gold); font-size: 1.7rem; outline: none }
p, ul { margin: 0; color: inherit }
ul { display: grid; gap: 0.4rem; padding-left: 1.1rem }
b { color: var(--cream) }
.help[open] { display: grid; gap: 0.9rem }
.help :global(dl.shortcuts) { display: block; columns: 13.5rem 3; column-gap: 2rem }
