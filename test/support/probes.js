// Finds whatever the page shows by paint or by words, and takes it away so that a picture can tell
// whether it's missed. high_contrast_sweep.py runs this in the page.
window.probes = (() => {
  const paints = ["color", "backgroundColor", "borderColor", "boxShadow", "fill", "stroke"]
  const stateAttributes = ["aria-pressed", "aria-selected", "data-tone"]

  // A shift of a few minutes is too thin to measure in any theme, so a longer one stands for it.
  const thinnestBar = 2

  let found = []

  const area = box => box.width * box.height
  const boxOf = element => element.getBoundingClientRect()
  const family = element =>
    [element, ...element.querySelectorAll("*")].filter(part => area(boxOf(part)) > 1)
  const isClear = color => color == "none" || color == "rgba(0, 0, 0, 0)"

  const statesOf = element => [
    ...[...element.classList].map(name => `.${name}`),
    ...stateAttributes
      .filter(name => element.hasAttribute(name))
      .map(name => `[${name}=${element.getAttribute(name)}]`),
  ]

  // Elements with the same path get the same styles, so one of each is enough to look at.
  const pathOf = element => element.matches("main")
    ? ""
    : `${pathOf(element.parentElement)} ${element.localName}${statesOf(element).join("")}`

  const ownText = element => [...element.childNodes].find(node => node.nodeType == 3 && node.data.trim())

  function longestLineOf(text) {
    const range = new Range()
    range.selectNode(text)
    return [...range.getClientRects()].sort((a, b) => area(b) - area(a))[0]
  }

  function isMark(element) {
    if (element.textContent.trim()) return false
    const style = getComputedStyle(element)
    const layers = element instanceof SVGGeometryElement
      ? [style.fill, style.stroke]
      : [style.backgroundColor, style.backgroundImage, style.boxShadow]
    if (parseFloat(style.borderTopWidth) > 0) layers.push(style.borderTopColor)
    return !layers.every(isClear)
  }

  // Takes an attribute's value away or changes it, and returns a function that puts it back.
  function change(element, name, value) {
    const before = element.getAttribute(name)
    const set = text => text == null ? element.removeAttribute(name) : element.setAttribute(name, text)
    set(value)
    return () => set(before)
  }

  const drop = (element, state) => state.startsWith(".")
    ? change(element, "class", [...element.classList].filter(name => `.${name}` != state).join(" "))
    : change(element, state.slice(1, state.indexOf("=")), null)

  // Whether a class or an attribute changes an element's colors and not its size.
  function isColorState(element, state) {
    const read = () => ({
      sizes: family(element).map(part => area(boxOf(part))).join(),
      colors: family(element)
        .flatMap(part => [getComputedStyle(part), getComputedStyle(part, "::after")])
        .flatMap(style => paints.map(paint => style[paint]))
        .join(),
    })
    const before = read(), restore = drop(element, state), after = read()
    restore()
    return before.sizes == after.sizes && before.colors != after.colors
  }

  return {
    // Lists the marks, words and colored states of elements whose paths haven't been seen. Of the
    // pictures, which keep their own colors, it takes just the words.
    find(seenPaths, onlyEmphasis) {
      if (!found.length) {
        const sheet = new CSSStyleSheet()
        sheet.replaceSync(`
          * { transition: none !important; animation: none !important }
          [data-hidden] { visibility: hidden }
          [data-hidden] > * { visibility: visible }`)
        document.adoptedStyleSheets.push(sheet)
      }

      const paths = new Set(seenPaths)
      found = []
      const elements = [...document.querySelectorAll("main *")]
        .filter(element => element.checkVisibility({ visibilityProperty: true }))
        .filter(element => area(boxOf(element)) > 1 && boxOf(element).left >= 0)
        .filter(element => boxOf(element).right <= innerWidth && !element.closest(":disabled, .sr-only"))
        .filter(element => !element.matches("rect") || boxOf(element).width >= thinnestBar)
        .filter(element => element.matches("text") || !element.closest(".scene, .portrait"))
        .filter(element => !document.querySelector(":modal") || element.closest(":modal"))
        .sort((a, b) => area(boxOf(b)) - area(boxOf(a)))
      for (const element of elements) {
        const path = pathOf(element)
        if (paths.has(path)) continue
        paths.add(path)
        if (ownText(element)) found.push({ element, path, kind: "words" })
        if (isMark(element)) found.push({ element, path, kind: "mark" })
        for (const state of statesOf(element)) {
          if (onlyEmphasis.includes(state) || onlyEmphasis.includes(element.localName + state)) continue
          if (isColorState(element, state)) found.push({ element, path, kind: "state", state })
        }
      }

      return { paths: [...paths], probes: found.map(({ element, ...probe }, id) => ({ id, ...probe })) }
    },

    boxes: () => found.map(({ element, kind }) =>
      (kind == "words" ? longestLineOf(ownText(element)) : boxOf(element)).toJSON()),

    takeAway(ids) {
      const restores = ids.map(id => found[id]).map(({ element, state }) =>
        state ? drop(element, state) : change(element, "data-hidden", ""))
      this.putBack = () => restores.reverse().forEach(restore => restore())
    },
  }
})()
