<svg xmlns="http://www.w3.org/2000/svg" viewBox="0 0 800 440">
  <g fill="#f6ecc9" opacity=".55">
    <circle cx="251" cy="82" r="1"/>
    <circle cx="748" cy="106" r="1.8"/>
    <circle cx="168" cy="28" r="1"/>
    <circle cx="30" cy="107" r="1.3"/>
    <circle cx="70" cy="61" r="1.3"/>
    <circle cx="293" cy="204" r="1"/>
    <circle cx="118" cy="72" r="1"/>
    <circle cx="36" cy="217" r="1.3"/>
    <circle cx="288" cy="54" r="1"/>
    <circle cx="327" cy="79" r="1.3"/>
    <circle cx="98" cy="221" r="1.3"/>
    <circle cx="697" cy="104" r="1"/>
    <circle cx="192" cy="68" r="1.8"/>
    <circle cx="296" cy="27" r="1.3"/>
    <circle cx="17" cy="79" r="1.3"/>
    <circle cx="530" cy="54" r="1.8"/>
    <circle cx="443" cy="158" r="1.3"/>
    <circle cx="451" cy="120" r="1"/>
    <circle cx="248" cy="83" r="1.3"/>
    <circle cx="54" cy="25" r="1"/>
    <circle cx="483" cy="165" r="1.3"/>
    <circle cx="541" cy="141" r="1.8"/>
  </g>
  <circle cx="610" cy="170" r="92" fill="#f5c451" opacity=".12"/>
  <circle cx="610" cy="170" r="62" fill="#f5c451"/>
  <path d="M0 270Q200 215 420 255T800 235V440H0Z" fill="#17382b"/>
  <path d="M96 246v-62a14 14 0 0 1 28 0v60Zm34-2v-30l24-18 24 18v28Z" fill="#17382b"/>
  <path d="M0 320Q300 280 800 322V440H0Z" fill="#0c2019"/>
  <path d="M392 277l230-12v46l-230-22Z" fill="#f5c451" opacity=".2"/>
  <g fill="#0c2019">
    <path d="M290 290v-58h44l8 32h22v-22h5v22h19a5 5 0 0 1 5 5v21Z"/>
    <circle cx="304" cy="284" r="25"/>
    <circle cx="378" cy="294" r="15"/>
  </g>
  <path d="M298 239h30l6 22h-36Z" fill="#f5c451"/>
  <path d="M0 365Q300 322 800 368M0 408Q300 364 800 414" fill="none" stroke="#f5c451" stroke-width="9" stroke-dasharray="1.5 9" opacity=".3"/>
</svg>
