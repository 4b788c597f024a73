/* The street's screen can't scroll, so it's measured in --unit: a rem that grows past 16px only as
   far as the window has room. Each of dashboard.css's layouts has room for 16px at its --narrowest.
   At its --lowest, the two strips take under half of the height, and in a taller window they can
   grow with it by half and still leave the street three quarters of what it had. */
:root {
  --narrowest: 1201;
  --lowest: 400;
  --room: min(100vw / var(--narrowest), 100svh / var(--lowest));
  --unit: min(1rem, 16 * max(1px, var(--room)));
}

@media (max-width: 1200px) {
  :root { --narrowest: 761 }
}

@media (max-width: 760px) and (orientation: portrait) {
  :root { --narrowest: 320; --lowest: 820 }
}

@media (max-width: 760px) and (orientation: landscape) {
  :root { --narrowest: 568 }
}
