<svg xmlns="http://www.w3.org/2000/svg" viewBox="0 0 14 8"><path d="M-3.5 1 3.5 7l7-6 7 6" fill="none" stroke="#ff9488" stroke-width="1.5"/></svg>
