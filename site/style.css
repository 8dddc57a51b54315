@import "stet/look";

@palette { color: #f2b266; gray: cool }

:root {
  --radius: 10px;
  --font-heading: "Iowan Old Style", "Palatino Linotype", Palatino, Charter, Georgia, serif;

  /* Evidence for forward is amber wherever it's shown, and evidence for backward is violet. */
  --forward: #ffc46b;
  --backward: #b9a5ff;
}

body {
  background: radial-gradient(110rem 50rem at 30% -10rem, #1c2744, #0b101b 70%) #0b101b;
  min-height: 100dvh;
}

.page {
  display: grid;
  gap: 1.25rem;
  max-width: 84rem;
  margin-inline: auto;
  padding: 1.25rem clamp(0.75rem, 3vw, 2rem) 3rem;
  background: none;
}

h1, h2 { font-weight: 500; line-height: 1.1 }

/* The picture is on the left, and the words are beside it. */
.layout {
  display: grid;
  grid-template-columns: minmax(0, 1fr) 23rem;
  gap: 1.25rem 2rem;
  align-items: start;
}

.panel { display: grid; gap: 1rem }

.stage {
  margin: 0;
  overflow: hidden;
  border: 1px solid #ffffff1c;
  border-radius: 14px;
  background: #111827;
  box-shadow: 0 1.5rem 4rem #0008;
}

.stage canvas { display: block; width: 100%; height: auto }

.transport {
  display: flex;
  flex-wrap: wrap;
  align-items: center;
  gap: 0.5rem 0.75rem;
  padding: 0.6rem 0.9rem;
}

.transport .end { margin-inline-start: auto }

@media (max-width: 56rem) {
  .layout { grid-template-columns: minmax(0, 1fr) }
}
