@import "stet/look";
@palette { color: #f0a23c; gray: cool }

:root { --font-heading: "Iowan Old Style", Palatino, Georgia, serif; }
html, body { height: 100%; overflow: hidden; }

main {
  display: flex;
  flex-direction: column;
  height: 100dvh;
  background: #0e1426;
}

.stage { position: relative; flex: 1; min-height: 0; overflow: hidden; }
.stage canvas { position: absolute; width: 100%; height: 100%; touch-action: none; cursor: crosshair; }
.stage .missing { position: absolute; inset: 40% 0 auto; text-align: center; }

.toolbar {
  display: flex;
  flex-wrap: wrap;
  align-items: center;
  justify-content: center;
  gap: 0.4rem 1.25rem;
  padding: 0.5rem 0.75rem;
}

.toolbar .group { display: flex; align-items: center; }
.toasts { --toasts-inset: auto 1rem 4.5rem auto; }
