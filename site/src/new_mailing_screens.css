form.card { max-width: none }
footer { align-items: center }
footer p { margin: 0 auto 0 0; flex: 1 1 12rem; font-size: .9rem }
