<svg xmlns="http://www.w3.org/2000/svg" viewBox="0 0 32 32"><rect width="32" height="32" rx="7" fill="#171b48"/><path d="M16 6a10 10 0 1 0 10 11A8 8 0 0 1 16 6z" fill="#ffdf8e"/></svg>
