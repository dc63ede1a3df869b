.pair { display: inline-flex; align-items: center; gap: 0.7rem; padding-block: 0.4rem; font-size: 1rem }
.gauge { display: inline-grid; grid-template-columns: clamp(6rem, 22vw, 18rem) 3.5rem; align-items: center; font-weight: 600; text-align: end }
