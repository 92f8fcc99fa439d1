// The names of tags and attributes that are too usual to be worth a look for wording.

// The name has to be in lower case.
pub fn is_standard(name: Str) -> Bool { standard.has(name) }

const standard: Set<Text> = Set.of(
  [html_tags, html_attributes, events, aria, svg_tags, svg_attributes, mathml].flat_map(
    list => list.words().map(name => name.lower_ascii())
  )
)

// Each list has only names that HTML, SVG or MathML define, though some are obsolete.
const html_tags = """
  a abbr acronym address applet area article aside audio b base basefont bdi bdo bgsound big blink
  blockquote body br button canvas caption center cite code col colgroup data datalist dd del
  details dfn dialog dir div dl dt em embed fieldset figcaption figure font footer form frame
  frameset h1 h2 h3 h4 h5 h6 head header hgroup hr html i iframe img input ins kbd keygen label
  legend li link listing main map mark marquee menu meta meter nav nobr noembed noframes noscript
  object ol optgroup option output p param picture plaintext pre progress q rb rp rt rtc ruby s samp
  script search section select slot small source span strike strong style sub summary sup table
  tbody td template textarea tfoot th thead time title tr track tt u ul var video wbr xmp
  """

const html_attributes = """
  abbr accept accept-charset accesskey action align alink allow allowfullscreen alt as async
  autocapitalize autocomplete autocorrect autofocus autoplay background bgcolor blocking border
  cellpadding cellspacing charset checked cite class clear color cols colspan command commandfor
  compact content contenteditable controls coords crossorigin data datetime decoding default defer
  dir dirname disabled download draggable enctype enterkeyhint face fetchpriority for form
  formaction formenctype formmethod formnovalidate formtarget frameborder headers height hidden high
  href hreflang hspace http-equiv id imagesizes imagesrcset inert inputmode integrity is ismap
  itemid itemprop itemref itemscope itemtype kind label lang language leftmargin list loading
  longdesc loop low marginheight marginwidth max maxlength media method min minlength multiple muted
  name nomodule nonce noresize noshade novalidate nowrap open optimum pattern ping placeholder
  playsinline popover popovertarget popovertargetaction poster preload readonly referrerpolicy rel
  required rev reversed role rows rowspan rules sandbox scope scrolling selected shadowrootmode
  shape size sizes slot span spellcheck src srcdoc srclang srcset start step style summary tabindex
  target text title topmargin translate type usemap valign value vlink vspace width wrap xml:lang
  xmlns
  """

const events = """
  onabort onbeforeinput onbeforeunload onblur oncancel oncanplay onchange onclick onclose
  oncontextmenu oncopy oncut ondblclick ondrag ondragend ondragenter ondragleave ondragover
  ondragstart ondrop onended onerror onfocus onhashchange oninput oninvalid onkeydown onkeypress
  onkeyup onload onmessage onmousedown onmouseenter onmouseleave onmousemove onmouseout onmouseover
  onmouseup onpaste onpause onplay onreset onresize onscroll onselect onsubmit ontimeupdate ontoggle
  onunload onwheel
  """

// SVG lists these among its own attributes.
const aria = """
  aria-activedescendant aria-atomic aria-autocomplete aria-busy aria-checked aria-colcount
  aria-colindex aria-colspan aria-controls aria-current aria-describedby aria-details aria-disabled
  aria-errormessage aria-expanded aria-haspopup aria-hidden aria-invalid aria-keyshortcuts
  aria-label aria-labelledby aria-level aria-live aria-modal aria-multiline aria-multiselectable
  aria-orientation aria-owns aria-placeholder aria-posinset aria-pressed aria-readonly aria-relevant
  aria-required aria-roledescription aria-rowcount aria-rowindex aria-rowspan aria-selected
  aria-setsize aria-sort aria-valuemax aria-valuemin aria-valuenow aria-valuetext
  """

const svg_tags = """
  animate animateMotion animateTransform circle clipPath defs desc ellipse feBlend feColorMatrix
  feComponentTransfer feComposite feConvolveMatrix feDiffuseLighting feDisplacementMap
  feDistantLight feFlood feFuncA feFuncB feFuncG feFuncR feGaussianBlur feImage feMerge feMergeNode
  feMorphology feOffset fePointLight feSpecularLighting feSpotLight feTile feTurbulence filter
  foreignObject g image line linearGradient marker mask metadata mpath path pattern polygon polyline
  radialGradient rect set stop svg switch symbol text textPath tspan use view
  """

const svg_attributes = """
  alignment-baseline attributeName baseFrequency baseProfile baseline-shift begin by calcMode
  clip-path clip-rule clipPathUnits color-interpolation color-interpolation-filters cursor cx cy d
  direction display dominant-baseline dur dx dy enable-background end fill fill-opacity fill-rule
  filterUnits flood-color flood-opacity focusable font-family font-size font-stretch font-style
  font-variant font-weight from fx fy gradientTransform gradientUnits in in2 keySplines keyTimes
  lengthAdjust letter-spacing marker-end marker-mid marker-start markerHeight markerUnits
  markerWidth maskContentUnits maskUnits mode numOctaves offset opacity operator orient overflow
  paint-order pathLength patternContentUnits patternTransform patternUnits pointer-events points
  preserveAspectRatio r radius refX refY repeatCount result rotate rx ry scale shape-rendering
  spreadMethod startOffset stdDeviation stop-color stop-opacity stroke stroke-dasharray
  stroke-dashoffset stroke-linecap stroke-linejoin stroke-miterlimit stroke-opacity stroke-width
  text-anchor text-decoration text-rendering textLength to transform values vector-effect version
  viewBox visibility word-spacing writing-mode x x1 x2 xlink:href xlink:title xml:space xmlns:xlink
  y y1 y2
  """

const mathml = """
  annotation annotation-xml maction malignmark math menclose merror mfenced mfrac mglyph mi
  mmultiscripts mn mo mover mpadded mphantom mprescripts mroot mrow ms mspace msqrt mstyle msub
  msubsup msup mtable mtd mtext mtr munder munderover semantics

  accent accentunder alttext columnalign columnspacing columnspan depth displaystyle encoding fence
  form largeop linethickness lspace mathbackground mathcolor mathsize mathvariant maxsize minsize
  movablelimits notation rowalign rowspacing rspace scriptlevel separator stretchy symmetric voffset
  """
