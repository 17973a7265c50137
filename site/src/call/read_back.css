.dinners > li { display: grid; grid-template-columns: 6rem 1fr auto; min-height: 0; padding-block: .45rem }
.large { min-height: 2.75rem }
