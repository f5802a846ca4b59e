<svg xmlns="http://www.w3.org/2000/svg" viewBox="0 0 32 32"><path d="M16 2C11 10 6 14 6 20a10 10 0 0 0 10 10Z" fill="#1f6591"/><path d="M16 2c5 8 10 12 10 18a10 10 0 0 1-10 10Z" fill="#f0bb62"/></svg>
