<svg xmlns="http://www.w3.org/2000/svg" viewBox="0 0 32 32"><circle cx="16" cy="16" r="15" fill="#24142c"/><circle cx="16" cy="16" r="12" fill="none" stroke="#6b5476"/><path d="M16 23L9.5 16A4 4 0 1 1 16 12A4 4 0 1 1 22.5 16Z" fill="#ff7aa8"/></svg>
