<svg xmlns="http://www.w3.org/2000/svg" viewBox="-3 -3 16 16"><rect x="-3" y="-3" width="16" height="16" rx="3.5" fill="#9c3d32"/><path d="m5 10q-6-3-4.6-10q5 2 4.6 10q-.4-8 4.6-10q1.4 7-4.6 10" fill="#f7f2e9"/></svg>
