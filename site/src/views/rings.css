.rings {
  width: 3.25rem;
  height: 3.25rem;
  border-radius: 50%;
  background: #0b2a1c;
  box-shadow: 0 0 0 2px #0b2a1c, 0 0 0 3px var(--border);
}

circle { fill: none; stroke: #7ff0a8 }
