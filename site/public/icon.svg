<svg xmlns="http://www.w3.org/2000/svg" viewBox="0 0 32 32"><rect y="10" width="32" height="12" rx="4" fill="#7f1d2d"/><circle cx="16" cy="16" r="11" fill="#eab84a" stroke="#8a5a12" stroke-width="2"/><path d="m16 9 2 5h5l-4 3 2 6-5-4-5 4 2-6-4-3h5z" fill="#7f1d2d"/></svg>
