.dots { display: inline-flex; gap: 3px }
.dots > span {
  display: grid; place-items: center; width: 1.4rem; height: 1.4rem; border-radius: 50%;
  font-size: .7rem; font-weight: 600; background: var(--muted); color: var(--muted-foreground);
}
.dots > .picked { background: var(--primary); color: var(--primary-foreground) }
