.track { margin-bottom: 1.5rem }
h1 { overflow-wrap: anywhere }
