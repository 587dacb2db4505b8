<svg xmlns="http://www.w3.org/2000/svg" viewBox="0 0 100 100" stroke-linejoin="round" stroke-linecap="round">
  <path d="M49 18q-1-9 6-14" fill="none" stroke="#6b4a21" stroke-width="6"/>
  <polygon fill="#aec83a" stroke="#3f5a12" stroke-width="2.5" points="
    50.0,12.0 55.0,18.8 61.6,13.7 64.5,21.8 72.2,18.8 72.8,27.4 81.0,26.8 79.3,35.2
    87.3,37.1 83.4,44.7 90.6,48.9 84.8,55.0 90.6,61.1 83.4,65.3 87.3,72.9 79.3,74.8
    81.0,83.2 72.8,82.6 72.2,91.2 64.5,88.2 61.6,96.3 55.0,91.2 50.0,98.0 45.0,91.2
    38.4,96.3 35.5,88.2 27.8,91.2 27.2,82.6 19.0,83.2 20.7,74.8 12.7,72.9 16.6,65.3
    9.4,61.1 15.1,55.0 9.4,48.9 16.6,44.7 12.7,37.1 20.7,35.2 19.0,26.8 27.2,27.4
    27.8,18.8 35.5,21.8 38.4,13.7 45.0,18.8"/>
  <path d="M35 29l3-5 3 5M48 26l3-5 3 5M60 30l3-5 3 5M23 40l3-5 3 5M71 41l3-5 3 5M17 57l3-5 3 5M77 58l3-5 3 5M24 76l3-5 3 5M70 77l3-5 3 5M36 85l3-5 3 5M48 88l3-5 3 5M59 85l3-5 3 5M42 38l3-5 3 5M54 39l3-5 3 5" fill="none" stroke="#6f8f1e" stroke-width="2"/>
  <path d="M27 48h20v6a10 8 0 0 1-20 0zM53 48h20v6a10 8 0 0 1-20 0zM23 48h54" fill="#1f2a10" stroke="#1f2a10" stroke-width="2.5"/>
  <path d="M32 55l4-4M58 55l4-4" stroke="#fff" stroke-width="1.8" opacity=".7"/>
  <path d="M43 71q10 4 17-3" fill="none" stroke="#1f2a10" stroke-width="2.8"/>
</svg>
