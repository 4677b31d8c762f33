.welcome {
  --wash: color-mix(in srgb, var(--primary) 6%, transparent);

  display: grid;
  grid-template-columns: repeat(auto-fit, minmax(min(20rem, 100%), 30rem));
  place-content: center;
  align-items: center;
  gap: 2rem 4rem;
  min-height: 100dvh;
  padding: 1.5rem;
  background:
    radial-gradient(circle at 72% 50%, var(--wash) 18rem, transparent 18.05rem),
    radial-gradient(circle at 72% 50%, var(--wash) 27rem, transparent 27.05rem),
    radial-gradient(circle at 72% 50%, var(--wash) 36rem, transparent 36.05rem);
}

.trade-tile { font-size: 1.4rem }
h1 { font-size: clamp(2rem, 5vw, 3.5rem); line-height: 1.05 }
.lead { font-size: 1.15rem }
ol { display: grid; gap: 0.75rem; margin: 0; padding: 0; list-style: none }
li strong { display: block; color: var(--circle) }
