.child-bar {
  position: fixed;
  inset: auto 0 0.75rem;
  z-index: 5;
  display: grid;
  gap: 0.5rem;
  width: min(44rem, 100vw - 1rem);
  max-height: 50dvh;
  margin-inline: auto;
  padding: 0.6rem 0.9rem 0.9rem;
  overflow-y: auto;
  border: 2px solid var(--paint);
  border-radius: 16px;
  background: var(--popover);
  box-shadow: 0 10px 40px rgb(0 0 0 / 0.3);
}

header { display: flex; align-items: center; justify-content: space-between; gap: 0.5rem }
header p { margin: 0 }
header strong { color: var(--ink); font-size: 1.1rem }
