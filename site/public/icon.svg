<svg xmlns="http://www.w3.org/2000/svg" viewBox="0 0 32 32"><rect width="32" height="32" rx="7" fill="#46558f"/><circle cx="16" cy="24" r="7" fill="#ffd39b"/><path d="M0 24h32v1a7 7 0 0 1-7 7H7a7 7 0 0 1-7-7z" fill="#1c2233"/><path d="M5 11q6-6 11 2 5-8 11-2" fill="none" stroke="#fff" stroke-width="3" stroke-linecap="round" stroke-linejoin="round"/></svg>
