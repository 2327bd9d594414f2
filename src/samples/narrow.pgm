P5
192 31
255
λλλλλλλλλλλλλλλλλλλλλλλλλλλλλλλλλλλλλλλλλλλλλλλλλλλλλλλλλλλλλλλλλλλλλλλλλλλλλλλλλλλλλλλλλλλλλλλλλpRλλλλλλλλλλ½iλλλλλλλ‰MλλλλΊλλλΞλλλΉ:ζλλλλλλΔsλλλλmΤλλλλλλΞ9ΤλλλΗλλλ»λλλλCλλλλλλλgΤλλλ©λλλλλλλλλλλλλλλλλλλλλλλλλλλλλλλλλλλλλλλλλλλλλλλλλλλλλλλλλλλλλλλλλλλλλλλλλλλλλλλλλλλλλλλλλλλλλλλλλλλλλΨλλλ΄λλλλX~λλλλλλλiªλλλ©λλλλλλλ[bλλλλλλλ½Ζλλλ’Wλλλλλλλmλλλκ‘λλλλλλλ:λλλλλλλΦλλλγNΦλλλλλλ½MλλλλλλλλλλλλλλλλλλλλλλλλλλλλλλλλλλλλλλλλλλλλλλλλλλλλλλλλλλλλλλλλλλλλλλλλλλλλλλλλλλλλλλλλλλλλλλλλληλλλΓ3ΨλλλλλλζλλλλX·λλλλλλΰFΞλλλ­έλλΰλλλλA‹λλλλλλλ…Φλλλ~λλλλλλλW€λλλΧΘλλελλλλoUλλλλλλλ——λλλΎpλλλλλλλλλλλλλλλλλλλλλλλλλλλλλλλλλλλλλλλλλλλλλλλλλλλλλλλλλλλλλλλλλλλλλλλλλλλλλλλλλλλλλλλλλλλλλλλλλ_λλλλΗλλθΥλλλ”Dλλλλλλλ¦{λλλιqλλλλλλλ§;λλλλΚλλλ·λλλθ>ΑλλλλλλΧ`λλλλ‚Ελλλλλλλ9§λλλέλλλ¬λλλλYƒλλλλλλλλλλλλλλλλλλλλλλλλλλλλλλλλλλλλλλλλλλλλλλλλλλλλλλλλλλλλλλλλλλλλλλλλλλλλλλλλλλλλλλλλλλµλλλλλλλFλλλλλλλªΫλλλvlλλλλλλλnƒλλλΞ λλλλλλλvJλλλλλλλΌ¦λλλΌUλλλλλλλ›SλλλλλλλαλλλΑ4Ϋλλλλλλί†λλλλλλλλλλλλλλλλλλλλλλλλλλλλλλλλλλλλλλλλλλλλλλλλλλλλλλλλλλλλλλλλλλλλλλλλλλλλλλλλλλλλλλλλλ»DλλλλªλλλΧλλλλ7°λλλλλλλ{λλλλo¤λλλλλλλF΅λλλΘήλλΤλλλλVnλλλλλλλ­λλλ΅‚λλλλλλλg_λλλλΡλλίΡλλλ”Hλλλλλλλ;'m·λλλλλ©P)k—§–f.?0#%[sjDTΆΩλκΔ?5‘λλλλλλλΣ‹Q.*F€ΠλλλλλλλλλλΨµ°Μλλλλλλλλλλλλλλλλλλλλλλλλλλλλλλλλλλλλλλλλλλλ}fΙλλλλλΘW>•ÒθΥ™=-j‚p5:TCJfW!Tµ¨t!nΡλλλλ ?“λλλλλλλΡp!SΉλλλλλλλλλλ¦vnΩλλλλλλλλλλλλΣΙκλλλλλλλλλλλλλλκλλλλλλλλλλλλwdΟλλλλλΣZF¥ηλλ¬I>›‡HQm[ao4f―ΞΏ…+xβλλλλª?“λλλλλλλΠfC°λλλλλλλλλλ”`VzΘλλλλλλλλλλλλ»±ΤλλλλλλλλλλλλλέΡλλλλλλλλλλλλ}gΙλλλλλΙYA—ΣκΧ@1n†s9?XHOj\&X›Έ«w$pÒλλλλΆ@“λλλλλλλΠp!S·λλλλλλλλλλ¤tlΥλλλλλλλλλλλλΟΕζλλλλλλλλλλλλλλελλλλλλλλλλλι<*n·λλλλλªS/o›ªk$6G8,!-aypJY¥ΫλλΖB8’λλλλλλλΡP.*F~ΝλλλλλλλλλλΣ°«Ηλλλλλλλλλλλλλλλλλλλλλλλλλλλλλλλλλλλλλλλλλλέ¨xS<7BZzΊΝΡΔ§|J3FK?#5a’’‚fD#.\ΔλλλλλλΣ²—‰‹ΐλλλλλλλλλλλλλλλλλλλλλλλλλλλλλλλλλλλλλλλλλλλλλλλλλλλλλλεέΥΞΗΏ·―¦’‡}rh_VNG@92*" )3=GQ\enw‡•¥®·ΑΛΦΰκλλλλλλλλλλλλλλλλλλλλλλλλλλλλλλλλλλλλλλλλλλλλλλλλλλλλλλλλλλuΏελλλλλΚ”]+5[|‘—l@#-N_]K,J€―ΡβαΟ±gJ:;NqΆΨλλλλλλλλλΡΑΒΥλλλλλλλλλλλλλλλλλλλλλλλλλλλλλλλλλλλλλλλλλλλλλλλ4k³λλλλλλλ C-x»θλθΉpHwxI/B4 5)LcY0't«ΓΊ’TL§λλλλλΤ@.ΪλλλλλλλλΔd_{΄λλλλλλλλλλλλΞΘγλλλλλλλλλλλλλλλλλλλλλλλλλλλλλλλKªλλλλλλλ§2(ελλλλ v΄ΛΉ~#/n‡v<`zk3H‹§™cC¥ιλλΒoNΒλλλλλλ‰'gΫλλλλλλλλ§W%>†λλλλλλλλλλλΏ„¥λλλλλλλλλλλλλΗΌάλλλλλλλλλλλλλΘΌ?¦λλλλλλλª-(”λλλλλ%'ΛεÒ“1C‡ΆR3y•„H\¤Α±wN·λλλΤzPΛλλλλλλ‰_ΫλλλλλλλλE(uαλλλλλλλλλλªtjΩλλλλλλλλλλλδ­΅Γλλλλλλλλλλλλη®΅K©λλλλλλλ¨4,ηλλλλ”&$|ΉΡΏ…+8w~F)iƒs=Q’® jI©λλλΖtRΓλλλλλλ)gΩλλλλλλλλ¤T$;‚ελλλλλλλλλλΈ‡}δλλλλλλλλλλλλΎ΄Σλλλλλλλλλλλλλΐ΄5j°λλλλλλλ΅H5~ΎλλλΎx#U‚“„WASF3G;([qg@4~²Ιΐ]SªλλλλλΣ‹D1~Φλλλλλλλλ½ƒ`Zu¬λλλλλλλλλλλεΑ»Υλλλλλλλλλλλλλλλλλλλλλλλλλλλλλλλv‚»έλλλλλΖ–d6 Ad‚–›uM/6,=[jiX;"T…―ΞήάΜ°lQBCTt ΡλλλλλλλλδΘΉΊΛλλλλλλλλλλλλλλλλλλλλλλλλλλλλλλλλλλλλλλλλλλλλλλλδΫÒΘ½³ªΆ”‰…€zslcYOE<3+$&/7?EKPTY^dks|†‘›¥®¶½ΓΘΝΡΦάγλλλλλλλλλλλλλλλλλλλλλλλλλλλλλλλλλλλλλλλλλλλλλλλλλλλλλλλλλλλΤlF/,:W}¥ΘΰηΫΎ’^'8\s{pS(#,"$DSO; Uƒ¥΄²}U..]“ΙλλλλλλΘ΅oo£ΣλλλλλλλλλλιΧΦηλλλλλλλλλλλλλλλλλλλλλλλλλλλλλλλλλλλλλλλλλλίƒ0)sΑλλλλλΒjYΝίΠΆZO€“„W*\pc74h~rG!mΆΉ®…D$~Λλλλδ£V;–λλλλλλλΓx9'_―λλλλλλλλλάwp‹ΓλλλλλλλλλλλγΌµΞλλλλλλλλλλλλλΦΝελλλλλλλλλλεqlΣλλλλλβspΚλλλΧ|$€ΏΩΗ4\·§ng©Δµ}&? βλλΈb(λλλλλ½X$—λλλλλλλΐ\2–λλλλλλλλλΌi6,L“λλλλλλλλλλλ¬ynΤλλλλλλλλλλλΕ‘†¥κλλλλλλλλλζkkΩλλλλλλwzάλλλλ‹2”Ωλβ¤EsΈΤΒ†'~ΔαΠ”7M΄λλλΜp,¥λλλλλΗZλλλλλλλΎR"λλλλλλλλλ®U5€κλλλλλλλλλλ•^RtΏλλλλλλλλλλλ­uiΤλλλλλλλλλβqnΣλλλλλδwwΠλλλέ…1‹ΙβΡ™Aj©Γ³|%uµΟΐ‰5K©κλλΐl1λλλλλΐ](λλλλλλλ½[0’λλλλλλλλλ³c1'F‹λλλλλλλλλλλ΅ndƒΗλλλλλλλλλλλΈ…zΫλλλλλλλλλΨ‚40wΑλλλλλΖsh©ΧθΫ―k$f”¦™n,Fv‰|SO€”‰a"9²Η½–X5‰Òλλλη©`B—λλλλλλλΎu:'\¦λλλλλλλλλΛkd}²λλλλλλλλλλλΛ¦·λλλλλλλλλλλλγΌ΄ΛλλλλλλλλλλΚ›pP=:Gaƒ¦ΕΪαΧΎ™k=+Oo„‹iD-DLC,%/(/:5!C^khU79g«Ή¶¤‡dA%!>g•ΔλλλλλβΏ€po~ΕλλλλλλλλλλΣΓΑΠλλλλλλλλλλλλλλλλλλλλλλλλλλλλλλλλλλλλλλλΓΏ½»Ή·΄°ªΆ‡~vojfdba_\XSLD;2*#!)/59;=>?ADHNV_hqz’”•› §®·ΑΚΣΪΰεθκλλλλλλλλλλλλλλλλλλλλλλλλλλλλλλλλλλλλλλλλλλλλλλλλλλλλλRc‚«ΦλλλλλÒh80Y…«ΕΞΔ¨~K>e‰€d;8T_V<-JVP7FermU1R­¨’nC7l ΞλλλΰΌ’hE0-=_ΒλλλλλλλβΈ–~°ήλλλλλλλλλλΧΒΎΞλλλλλλλλλλλλλζβλλλλλλλλλλλλλληβQλλλλλλλ©OS£λλλλλ°Ybªάλβµn9³Θ»H.x«ΐ΄CF‘ΕΫΞ£_%}ΙλλλΪ—GpΙλλλλλΰAjΓλλλλλλλΫK#3jΈλλλλλλλλλΘ‡_Wp§λλλλλλλλλλλªx‘Ηλλλλλλλλλλλ«‚x