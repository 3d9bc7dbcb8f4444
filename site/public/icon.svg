<svg xmlns="http://www.w3.org/2000/svg" viewBox="0 0 32 32"><circle cx="16" cy="16" r="16" fill="#161c33"/><path d="M18 4 8 18h7l-1 10 10-14h-7z" fill="#ffc94a"/></svg>
