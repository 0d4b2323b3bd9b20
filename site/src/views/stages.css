.stages { display: grid; grid-template-columns: repeat(4, 1fr); margin: 0; padding: 0; list-style: none }

/* Each stage is an arrow that points into the next. */
li {
  margin: 0 -.5rem 0 0;
  padding: .5rem 1rem .5rem 1.5rem;
  background: #1b2050;
  color: #b6bde6;
  font-size: .8125rem;
  line-height: 1.3;
  clip-path: polygon(0 0, calc(100% - .75rem) 0, 100% 50%, calc(100% - .75rem) 100%, 0 100%, .75rem 50%);
}
li:first-child { padding-inline-start: 1rem; clip-path: polygon(0 0, calc(100% - .75rem) 0, 100% 50%, calc(100% - .75rem) 100%, 0 100%) }
li:last-child { margin: 0; clip-path: polygon(0 0, 100% 0, 100% 100%, 0 100%, .75rem 50%) }

b { display: block; color: #fff; font-size: 1.125rem; font-variant-numeric: tabular-nums }
.verdict b { color: #8ceb87 }
.has-faults b { color: #ffd95e }
.verdict.has-faults b { color: #ff8578 }

@container results (max-width: 600px) {
  .stages { grid-template-columns: 1fr 1fr; gap: .25rem }
  .stages li { margin: 0; padding-inline: .75rem; clip-path: none }
}
