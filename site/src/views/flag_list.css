.flags { --gap: 0.5rem }

.flag, .summary, .all-clear {
  display: grid;
  grid-template-columns: auto 1fr;
  align-items: start;
  gap: 0.55rem;
  width: 100%;
  margin: 0;
  padding: 0.6rem 0.7rem;
  border-radius: 10px;
  text-align: start;
  white-space: normal;
}

.flags :global(svg), .summary :global(svg) { margin-top: 0.15rem }
.all-clear { color: var(--success); background: var(--success-soft) }
.no_booster, .no_driver_or_car, .parent_driving, .parent_elsewhere, .leaves_early, .two_cars, .empty_car { color: var(--warning); background: var(--warning-soft) }
.stranded, .left_alone, .empty_house { color: var(--destructive); background: var(--destructive-soft) }
.flag:hover { box-shadow: 0 0 0 1.5px currentColor }
.what { font-weight: 600 }
.flag small { display: block; color: var(--muted-foreground) }

.summary span { overflow: hidden; text-overflow: ellipsis; white-space: nowrap }

@media (min-width: 68.01rem) {
  .summary { display: none }
}
