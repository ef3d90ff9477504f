.grounds { display: grid; gap: 0.25rem; width: 100%; margin: 0; padding: 0; list-style: none; overflow-wrap: anywhere }
