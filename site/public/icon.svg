<svg xmlns="http://www.w3.org/2000/svg" viewBox="0 0 32 32"><rect width="32" height="32" rx="6" fill="#f7f1e3"/><path d="M4 12h3l5 8 5-8h3v3a5 5 0 0 0 0 10v3H4zM7 12l5-8 5 8zM20 15a5 5 0 0 1 0 10z" transform="translate(1)" fill="#1c1a1f"/></svg>
