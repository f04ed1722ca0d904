/* Everything is measured in hundredths of the cabinet's width, so it scales as one picture. */
.cabinet {
  color-scheme: light;
  container-type: inline-size;
  position: relative;
  display: grid;
  grid-template-columns: repeat(3, minmax(0, 1fr));
  border: 0.5rem solid #3f2716;
  border-radius: 0.6rem;
  background: #3f2716;
  box-shadow: 0 4px 14px #0003;
}

.drawer {
  position: relative;
  height: 22cqw;
  margin: 0.5cqw;
  border: solid #8a5a33;
  border-width: 0.8cqw 0.8cqw 4cqw;
  border-radius: 0.5cqw;
  background: #fbf7ea;
  box-shadow: inset 0 2px 7px #0005;
}

.plate {
  position: absolute;
  bottom: -3.45cqw;
  left: 50%;
  translate: -50%;
  max-width: 100%;
  padding: 0 1.4cqw;
  overflow: hidden;
  border-radius: 0.3cqw;
  background: linear-gradient(#f0d993, #cdab58);
  color: #2e2108;
  font: max(1.8cqw, 9px) / 2.9cqw var(--font-heading);
  text-overflow: ellipsis;
  white-space: nowrap;
}

.mounted {
  --beetle-size: 4.2cqw;
  position: absolute;
  top: 0;
  left: 0;
  display: flex;
  min-width: 0;
  min-height: 0;
  padding: 0;
  border-radius: 45%;
  translate:
    calc(var(--column) * 33.333cqw + 1.7cqw + var(--across) * 4.29cqw)
    calc(var(--row) * 23cqw + 2.2cqw + var(--down) * 5.3cqw);
  transition: translate 1.1s ease-in-out, background-color 1.1s;
}

.mounted.moving { z-index: 1; background: #b5dcf5 }
.mounted.needs-expert { background: #f8d888 }
