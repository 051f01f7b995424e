.notice { margin: 0 0 1rem }

.hint {
  display: flex;
  align-items: center;
  justify-content: space-between;
  gap: 0.75rem;
  padding: 0.45rem 0.5rem 0.45rem 0.9rem;
  border-radius: 12px;
  background: light-dark(#fcebb8, #3a3115);
}

.hint button { flex: none; background: var(--card) }

.first-steps { --gap: 0.6rem; max-width: 30rem; margin: 2rem auto }
.first-steps p { margin: 0 }
.step { width: 100%; justify-content: start; min-height: 2.75rem }
.done { color: var(--success); background: var(--success-soft) }

@media print {
  .notice { display: none }
}
