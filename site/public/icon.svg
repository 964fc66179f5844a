<svg xmlns="http://www.w3.org/2000/svg" viewBox="0 0 32 32"><rect width="32" height="32" rx="7" fill="#0f6e66"/><path d="M7 9h15M13 16h10M20 23h5" stroke="#fff" stroke-width="4" stroke-linecap="round"/></svg>
