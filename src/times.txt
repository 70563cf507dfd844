 250  250  250  250  ,. ·∙
 333  333  333  389 !
 408  420  555  555 "
 500  500  500  500 #$*0123456789_go¢£¤¥§«¯»ðòóôõöøĝğġģōŏőƒǿοόо–‗†‡₣₤€↑↓↕↨♪
 833  833 1000  833 %
 778  778  833  778 &
 180  214  278  278 '
 333  333  333  333 ()-`¨´¸ˆˇˉ˘˙˚˛˜˝΄΅‐‑‘’‚‛‹›‾
 564  675  570  570 +<=>×≡⌐
 278  278  278  278 /\ilìíîïĩīĭįıĺļłії
 278  333  333  333 :;;·
 444  500  500  500 ?a¿àáâãäåāăąǻа
 921  920  930  832 @
 722  611  722  667 AVXÀÁÂÃÄÅĀĂĄǺΆΑΧАХ
 667  611  667  667 BΒВ
 667  667  722  667 CÇĆĈĊČС
 722  722  722  722 DUÐÙÚÛÜĎĐŨŪŬŮŰŲ
 611  611  667  667 EÈÉÊËĒĔĖĘĚΕЀЁЕ
 556  611  611  667 F
 722  722  778  722 GOQÒÓÔÕÖØĜĞĠĢŌŎŐǾΟО
 722  722  778  778 HĤĦΗΠЍЏИЙНПЦ
 333  333  389  389 IÌÍÎÏĨĪĬĮİΙΪІЇ
 389  444  500  500 JĴЈ
 722  667  778  667 KĶΚ
 611  556  667  611 LTZĹĻĽĿŁŢŤŦŹŻŽȚΖΤТ
 889  833  944  889 MΜМ
 722  667  722  722 NÑŃŅŇœΝ
 556  611  611  611 PÞΡР
 667  611  722  667 RŔŖŘ
 556  500  556  556 SŚŜŞŠȘЅﬁﬂ
 944  833 1000  889 WŴẀẂẄ
 722  556  722  611 YÝŶŸΥΫỲ
 333  389  333  333 []
 469  422  581  570 ^
 500  500  556  500 bdpqßþđр
 444  444  444  444 ceçèéêëćĉċčēĕėęěесѐё
 333  278  333  333 f
 500  500  556  556 hnuñùúûüĥħńņňũūŭůűųћ
 278  278  333  278 jtĵţŧțј
 500  444  556  500 kķĸ
 778  722  833  778 m
 333  389  444  389 rŕŗř
 389  389  389  389 sśŝşšșѕ
 500  444  500  444 vyýÿŷуўỳ
 722  667  722  667 wŵẁẃẅ
 500  444  500  500 xх
 444  389  444  389 zźżž
 480  400  394  348 {}
 200  275  220  220 |¦
 541  541  520  570 ~
 333  389  333  389 ¡
 760  760  747  747 ©®
 276  276  300  266 ª
 564  675  570  606 ¬−
 400  400  400  400 °
 549  549  549  549 ±÷√≈≠≤≥
 300  300  300  300 ²³¹
 576  576  576  576 µ
 453  523  540  500 ¶
 310  310  330  300 º
 750  750  750  750 ¼½¾⅛⅜⅝⅞♀♂♫♬
 889  889 1000  944 ÆǼ
 667  667  722  722 æǽ
 646  608  733  749 ď
 708  750  823  823 Ĳ
 552  500  552  552 ĳ
 406  364  469  521 ľ
 344  323  396  375 ŀ
 604  577  729  719 ŉ
 702  696  769  784 Ŋ
 495  482  556  541 ŋ
 889  944 1000  944 Œ
 427  364  521  531 ť
 278  278  278  333 ſ
 694  679  799  777 Έ
 808  792  909  895 Ή
 411  402  522  506 Ί
 722  722  778  731 Ό
 816  660  865  750 Ύ
 743  726  801  785 Ώ
 269  278  310  278 ΐίιϊ
 578  569  636  604 ΓЃГ
 643  587  627  627 Δ
 722  722  778  763 Θ
 725  604  717  667 Λ
 643  639  677  659 Ξ
 582  594  654  619 Σ
 731  761  829  789 Φ
 738  703  780  800 Ψ
 743  723  801  746 Ω
 524  525  558  553 άα
 420  394  427  410 έε
 523  496  568  549 ήη
 495  459  519  490 ΰυϋύ
 509  498  527  512 β
 442  394  468  416 γ
 471  465  519  512 δ
 414  405  413  441 ζ
 479  491  522  519 θ
 504  480  555  530 κ
 485  433  491  444 λ
 536  502  567  556 μ
 452  444  447  444 ν
 446  428  446  449 ξ
 505  501  548  546 π
 499  480  535  515 ρ
 396  406  422  446 ς
 539  493  544  539 σ
 402  358  461  444 τ
 577  553  624  585 φ
 444  440  462  465 χ
 626  621  688  668 ψ
 658  706  731  723 ω
 658  698  731  723 ώ
 752  797  800  818 Ђ
 660  669  678  657 Є
 872  927 1003  908 Љ
 872  921 1002  976 Њ
 741  799  800  811 Ћ
 667  664  725  678 ЌК
 708  673  734  696 ЎУ
 574  590  661  635 Б
 682  636  688  683 Д
 896  916  989  918 Ж
 501  495  528  509 З
 678  677  745  686 Л
 790  804  859  850 Ф
 650  689  734  748 Ч
1009 1043 1098 1126 ШЩ
 706  676  765  760 Ъ
 872  872  982  969 Ы
 574  590  661  634 Ь
 660  655  678  651 Э
1028 1032 1126 1056 Ю
 667  657  722  689 Я
 509  503  500  499 б
 472  434  540  447 в
 410  390  454  369 г
 509  506  506  496 д
 691  930  725  952 ж
 395  390  402  390 з
 535  500  576  556 ийпцџ
 486  468  576  507 кќ
 499  436  561  513 л
 633  638  681  685 м
 535  496  576  555 н
 437  722  491  778 т
 648  710  692  716 ф
 503  477  564  525 ч
 770  755  844  833 шщ
 517  519  583  527 ъ
 672  677  781  694 ы
 456  455  529  457 ь
 429  441  432  415 э
 747  705  764  730 ю
 460  465  541  515 я
 483  479  537  523 ђ
 410  377  454  393 ѓ
 429  436  432  415 є
 727  679  780  659 љ
 723  712  797  713 њ
 535  578  576  623 ѝ
 450  440  520  470 Ґ
 351  315  389  369 ґ
1000  889 1000 1000 —…
1000 1000 1000 1000 ―‰←→↔▬
 444  556  500  500 “”„
 350  350  350  350 •
 219  219  281  281 ′
 417  417  552  552 ″
 573  573  604  659 ‼
 167  167  167  167 ⁄∕
 315  315  348  348 ⁿ
 969  990  969  969 ₧
 833  833  833  833 ℅
 479  417  375  427 ℓ
 954  943 1005  915 №
 980  980 1000 1000 ™
 768  768  768  768 Ω
 600  600  600  600 ℮⌂
 494  494  494  494 ∂◊
 612  612  612  612 ∆
 823  823  823  823 ∏
 713  713  713  713 ∑∞
 979  979  979  979 ∟
 722  722  719  719 ∩
 274  274  274  274 ∫
 604  604  604  604 ⌠⌡■□○●◘◙
 708  708  708  708 ─┌┐└┘├┤┬┴┼═║╒╓╔╕╖╗╘╙╚╛╜╝╞╟╠╡╢╣╤╥╦╧╨╩╪╫╬▀▄█▌▐░▒
 708  616  708  616 │
 729  729  729  729 ▓
 354  354  354  354 ▪▫◦
 990  990  990  990 ▲►▼◄
1021 1021 1021 1021 ☺
1052 1052 1052 1052 ☻
 917  917  917  917 ☼
 531  531  531  531 ♠
 656  656  656  656 ♣
 594  594  594  594 ♥
 510  510  510  510 ♦
