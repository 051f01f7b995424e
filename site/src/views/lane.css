.lane { display: flex; flex-direction: column; gap: 0.75rem; padding: 0.75rem; border-radius: 12px; background: var(--road) }
.lane { scroll-margin-top: 4.5rem }
.lane > header { display: flex; align-items: center; gap: 0.6rem }

.sign {
  display: inline-flex;
  align-items: center;
  gap: 0.35rem;
  margin: 0;
  padding: 0.3rem 0.7rem;
  border-radius: 7px;
  outline: 1.5px solid white;
  outline-offset: -3.5px;
  color: white;
  background: var(--sign);
  font-size: 0.9rem;
}

.back .sign { background: #24508f }

/* It keeps its height when it empties, so that the cars don't jump under a finger. */
.curb { display: flex; flex-wrap: wrap; align-items: center; gap: 0.4rem; min-height: 2.25rem }

.excused { display: flex; flex-wrap: wrap; align-items: center; gap: 0.4rem; font-size: 0.85rem }
.settled { display: inline-flex; align-items: center; gap: 0.35rem }
