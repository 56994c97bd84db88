.bylaws { display: grid; grid-template-columns: repeat(auto-fit, minmax(min(22rem, 100%), 1fr)); gap: 1rem 2rem; margin-top: 0.8rem; }
ul { display: grid; align-content: start; gap: 0.5rem; margin: 0; padding: 0; list-style: none; }
li { --arms-size: 1rem; display: flex; align-items: center; gap: 0.6rem; margin: 0; }
p { display: grid; line-height: 1.25; }
i { color: var(--faded-ink); font-size: 0.92rem; }
