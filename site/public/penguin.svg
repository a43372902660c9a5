<svg xmlns="http://www.w3.org/2000/svg" viewBox="0 0 64 64">
  <circle cx="32" cy="32" r="32" fill="#cfe7ee"/>
  <path d="M21 27c-5 5-8 13-7 18 4-2 7-7 8-11zM43 27c5 5 8 13 7 18-4-2-7-7-8-11z" fill="#14293a"/>
  <path d="M32 8c-8 0-11 7-11 14 0 5-3 10-3 18 0 9 6 14 14 14s14-5 14-14c0-8-3-13-3-18 0-7-3-14-11-14z" fill="#1d3a50"/>
  <path d="M32 19c-2-6-8-5-8 2 0 3 2 5 2 7-2 3-4 7-4 12 0 8 4 12 10 12s10-4 10-12c0-5-2-9-4-12 0-2 2-4 2-7 0-7-6-8-8-2z" fill="#fff"/>
  <circle cx="28" cy="20" r="1.3" fill="#14293a"/>
  <circle cx="36" cy="20" r="1.3" fill="#14293a"/>
  <path d="M29 23q3-2 6 0l-3 4zM22 56q1-5 9-3v3zM42 56q-1-5-9-3v3z" fill="#f29d38"/>
  <g transform="rotate(-8 32 39)" stroke="#c9803a" stroke-width=".8" stroke-linejoin="round">
    <rect x="24" y="34" width="16" height="11" rx="1" fill="#fdeed3"/>
    <path d="M24.3 34.3 32 41l7.7-6.7" fill="none"/>
  </g>
</svg>
