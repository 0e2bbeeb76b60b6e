<path d="M0 800Q160 740 360 790T820 770T1250 780T1600 750V900H0Z" fill="#4a3350"/>
<!-- His nightcap, his hair and his face -->
<path d="M262 740Q170 716 96 826Q160 800 232 850Z" fill="#9c3f3a"/>
<circle cx="94" cy="828" r="15" fill="#e9d9b5"/>
<circle cx="310" cy="792" r="84" fill="#c98f68"/>
<path d="M308 712Q338 660 352 678Q362 694 356 724Z" fill="#c98f68"/>
<path d="M262 716Q222 780 246 856L216 850Q196 780 238 724Z" fill="#e9d9b5"/>
<path d="M296 728Q314 742 302 762M280 724Q272 744 282 764" fill="none" stroke="#5a3428" stroke-width="4" stroke-linecap="round"/>
<circle cx="334" cy="772" r="17" fill="#c9735a" opacity=".6"/>
<ellipse cx="294" cy="822" rx="17" ry="12" fill="#b37655"/>
<!-- His legs, his boots and his smock -->
<path d="M1040 780Q1160 735 1250 772Q1320 796 1400 790V880H1040Z" fill="#35455a"/>
<path d="M1366 880V770Q1372 690 1412 686Q1452 690 1448 770V880Z" fill="#38241f"/>
<path d="M1410 880V786Q1428 712 1468 716Q1504 728 1490 800V880Z" fill="#52332a"/>
<path d="M380 880V770Q560 650 760 690T1090 780V880Z" fill="#5d4f24"/>
<path d="M1040 766Q1066 810 1052 880H1088Q1102 820 1078 776Z" fill="#38241f"/>
<!-- His arm, and his beard -->
<path d="M480 826Q640 876 830 852" fill="none" stroke="#483c1c" stroke-width="62" stroke-linecap="round"/>
<ellipse cx="874" cy="844" rx="50" ry="29" fill="#c98f68" transform="rotate(-8 874 844)"/>
<path d="M356 716Q400 700 430 722Q470 716 506 742Q470 760 452 790Q410 850 330 862Q322 820 352 796Q372 760 356 716Z" fill="#e9d9b5"/>
<ellipse cx="378" cy="727" rx="7" ry="12" fill="#5a3428"/>
<!-- The fields, and the village at his feet -->
<path d="M0 862Q300 842 700 868T1600 852V900H0Z" fill="#241c2c"/>
<path d="M1508 862v-18l13-12l13 12v18ZM1540 862v-30l8-26l8 26v30ZM1562 862v-15l12-11l12 11v15Z" fill="#241c2c"/>
<path d="M1518 846h6v7h-6ZM1571 848h6v6h-6Z" fill="#ffd36b"/>
