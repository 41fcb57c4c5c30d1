.pool { fill: var(--lamplight); opacity: 0.2; }
.lamp { fill: #241a2e; stroke: #d9a857; stroke-width: 2; }
.lens { fill: #fff6dc; }

.arrow {
  fill: none;
  stroke: var(--lamplight);
  stroke-width: 3;
  stroke-linecap: round;
  stroke-linejoin: round;
}

.backward .arrow { stroke: var(--left-feet); stroke-width: 4; }
