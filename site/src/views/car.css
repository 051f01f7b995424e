.caption { display: flex; align-items: center; gap: 0.5rem; min-height: 1.9rem; margin-bottom: 0.45rem }
.fill { background: var(--card) }
.seat-count { white-space: nowrap; font-size: 0.85rem; font-variant-numeric: tabular-nums }

.car {
  position: relative;
  isolation: isolate;
  display: flex;
  margin-bottom: 0.4rem;
  padding: 0.5rem;
}

/* The body is drawn over the four wheels. */
.car::before, .car::after { content: ""; position: absolute; z-index: -1 }

.car::before {
  inset: -5px 12%;
  border-inline: 2.6rem solid light-dark(#35332f, #5a5751);
  border-radius: 5px;
}

.car::after {
  inset: 0;
  border-radius: 18px 44px 44px 18px;
  background: var(--paint);
  box-shadow: inset 0 -3px 0 rgb(0 0 0 / 0.14), inset 0 2px 0 rgb(255 255 255 / 0.3);
}

.seats {
  display: grid;
  flex: 1;
  grid-template-columns: repeat(3, minmax(0, 1fr));
  align-content: center;
  gap: 0.3rem;
  min-height: 4rem;
  padding: 0.35rem;
  border-radius: 12px;
  background: var(--card);
}

/* The hood has the windshield at one end, and the headlights at the other. */
.hood {
  --lamp: radial-gradient(closest-side, #fff6cf 85%, transparent);
  flex: 0 0 3.4rem;
  background: var(--lamp) 88% 16% / 8px 13px no-repeat, var(--lamp) 88% 84% / 8px 13px no-repeat;
}

.hood::before {
  content: "";
  display: block;
  width: 1.15rem;
  height: 100%;
  margin-left: 0.3rem;
  border-radius: 4px 100% 100% 4px / 4px 50% 50% 4px;
  background: linear-gradient(160deg, #5b6f80, #2b3844);
}

.back .car { flex-direction: row-reverse }
.back .car::after, .back .hood { scale: -1 1 }

.free-seat {
  display: grid;
  place-items: center;
  min-height: 2.25rem;
  border: 1.5px dashed var(--input);
  border-radius: 9px;
  color: var(--muted-foreground);
  font-size: 0.8rem;
}

.free-seat.open { border: 2px solid var(--ring); color: var(--primary-text); background: var(--selected); font-weight: 600 }

/* A car with few seats is drawn shorter. */
.car.short { width: 76% }
.car.short .seats { grid-template-columns: repeat(2, minmax(0, 1fr)) }
