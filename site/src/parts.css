.topic {
  display: inline-flex;
  align-items: center;
  gap: .3em;
  font-size: .75rem;
  font-weight: 650;
  letter-spacing: .05em;
  text-transform: uppercase;
}

.topic-heat { color: light-dark(#b3261e, #ff9d92) }
.topic-dust { color: light-dark(#7d6010, #e0c070) }
.topic-airflow { color: light-dark(#0f6a8b, #7ccbea) }

.stages { display: grid; grid-template-columns: repeat(4, 1fr); gap: .35rem; padding: 0; list-style: none }

.stages li {
  margin: 0;
  padding-top: .4rem;
  border-top: 4px solid var(--border);
  color: var(--muted-foreground);
  font-size: .8rem;
  line-height: 1.2;
}

.stages .passed { border-color: color-mix(in srgb, var(--primary) 45%, var(--background)) }
.stages [aria-current] { border-color: var(--primary); color: var(--foreground); font-weight: 650 }
