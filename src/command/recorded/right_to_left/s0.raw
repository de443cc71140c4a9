AAJ~lNAA@jzVAAJ^TzVjJrdt^z~jLzr\bzD\JNVndxRlV^nFplT@JN8=>23.t~@RjFtXvNLDZDBHTpDtTJVBlrPxv`f^ldFrFHRnZrHDL|pDfxRLnt^hDflpAAjrNxAABvtRAArPD@FPrlnjzJTJpf|Rp\ZlVztLrRJ^BLrJVlZHZv/!012#z|jNhZ@D|BTH@bNJTH@fpRZ@hhrjDvNj\@\ZfHNVHzLjFLbXVjDT\~PX~Hj@AANtx|AAlnBrAAJLftV\HpZXP~@\~@TBtF\jXh`ZbrfFpJJTxdRVfR;*+</!Px^pXb`rBrDRXJxZ@d\DPJx`BNVXlpH@VpJlRBFdxb\fdLrJD|vXHhlHxRTjAAJPRHAA|jDDAAjDTJrzbxNzJXThrDxPrtLbdP\fXRtfdXZBNnPTB^3%7:/?hBlnxztHtjfhvtTJlhj``J@RXLT`DZB\N@TZx^VbNPrTBhlnZzrpZhbxnnBtAARpNZAAJTRzAAr|XX|t^VNBfvVNV\th\zrzt@VpVlTTXNN`\V\fDx55$8;>NHnL\n\b`fNvVp@H@FNjRpXx^vdFRTPhHPzLj|N^tfTRZzZj^t\nhFxflXZ~AAL|DzAAJv|DAAP^BRNHTNpz|rZNDtx^d@rZRZbxrdNtNN\`JLBrR|/652, r`LHBPHp@blFRlDVh@HlFLv`R^Xfv^lzTVjNDf~`TLFDHTLN\NVhbf@Tb\r|AAHnPXAALfTrAAJ|rJBlfTz^^H~|xrB`|ZNlHXlP^vPl\hz@xZbnxZ-,7>57Xpp~fXXjrx~~HNdHbdlTzN`~rFxFfPbJ@rDNzBLln|^lPTNZPpbt\bTF@V|JAAbrdfAAHVf~AA^TLhd~^tt\|vHZNtrBlTbJJDDtZL\pZZbLDVBLNJ+#/1&>vNXvD|hFVlnlZzB`vdz~XF|^df\|rPHPZL@@hzH`L\d\jRlz@b~^VxXLXXppAAXLhhAA~pVPAA\nd`dfl~dxRzfbzRRZp|~|L|Ht|JtD^ZJlZfDzX|--(2=$Zr\JN`F~|Zl@^@V^X`|^x~pLL\`F^FpbRlNrDNXPTNvZblDPZBLX`zjFrn`xAAbJ|LAAxLbrAAZXDFjVRrJPt|DVRbbHHDVtf@T@v\bfpFnjn@hjFD86&?4;NtZ`RHJnzJBJvtTl~j`lJPN@|RrlF`Pp~xFXnvzLxXxNFtzn`|BhpNZv`fBrAAJbHDAAxN^^AAFFrzZlj\B~XpbpxdzdBnNHhHVxr^dR@nZvzF@jdN))/<")VBtZFXtPZ@xjzDB@pJ`npJtj\`\FDBzXnZz`lHd@LbzHDTXBhLJp|BffLrLFAAPRD^AAH@h@AAXzPThT`P|~JhB\lNN`f\@nh~V\npvBptZlv^hL`F5/=*<8VZDPfRbD`Bp^@Z`dVJbvNfhDtrBZhnhN`HB|zFFjbDzZTJFlFfvJ@VN~RVRrAAndRXAApDP~AAR`D~|B@zv\bRxnT@hJTrdPzNV@d^@vTXTPxPZf@l,5?).!J@XRRfPT^HNbpznXhddTFbJlhtfNRPzXP`lBHz^nXR\pTjLvRlD@n\NrNdFdAA~zh`AAzvn@AAjl`~rVLnPZ\L|LvZnVZptvRDzd\jDNvHTp|pNnFn'$$+<!Vv|@HVhfvfJNT@flnJvhpzJnDv^pPrZRlf@xH|b\HNz~`p`T`DfFJjbt\D~|AA|dnVAART\XAA|tFTr@BTrT^^bFDLjhlPXbpfZZXDRvZHLV``btFV-$'=3,bZVZtHNb@Z@hP\pXT^fhlXZDlFpLtnF~~JNnPddrDfptzpZ|dPNLLXl@JxL~AAzpFRAAR~VdAA^Ft~tJnFVT@Hx^ptHTpVXLj@ldRFvP\P|DjPnfHv7;)18:RtjvxdpBrl\DRRHLX@xRPNTjXlBjRJZtDDb@FJFj`jNBT`@htJt~RdTRZnx\AAn`^xAADN\@AAr@BBL`pL\LhRRHNxZHz|^tRf~PlfVhvnnLpTPBrv.7"'7 VpXhrFXZ~l~H`RVxhHxrLHd|fjJhPtlXHbZ|~LrVF|fttBNvZ|NJPNH@t\xtAA\PzrAAvxFJAAX^Zb\zLHNTD@bFtHp|z|rbFBbFX@t^hbJTvLPZff/&<=:/tlFz||rrNnhFN\jHfnzfTRd^lb~~NHVlnPh|ZTnvBFNlvFbnvrhHZzp`~BD`AAblLfAADdJJAATzplxtr`|@XvnbPjvnHXX`b~R`JbbjVvd\Vl`xl~ <3826z|DrlHBlZjPJBlpvxHhB|bDvFvVXt|rv`J\RdjhVrh|pxBdLFjbfvJfXFTbzAAbX`fAAD`lLAApDHxRjDJVxbj|pLF`F|N^`NlhrLVLBRNvt`d\lvV%$81#+NjbjVXl~`ZTtXV|~`xftHxRjXbvvt~Dhnppt`V|TFtxt~lbdRNFlFTNjpJtJAAHZ|vAA~z`@AA\ZdjFlFhN\TF|Bj^dn@Jl^TvlbzRzPlFxZxxp^vR<5*"4/ZzH^^ZH@LPVTdt^j^Z^BvT`vXTNHLP@tH^HzD|X`H^JDj^bvdPpRtvhrH~XhAAjBHjAA^HV`AA|lXVFBtH~|NHvrxdRBLhvxDNN\jBXtDlRlXDx`fD!+)1,!rlHhLHN|rn~^frXX`ZLhFNLdPPft`FB|||`r`jdp^~R`v^@N@vD@\vZV\JJLAAFB@PAAvffjAANRn`jNJLVvnHHzp~ZVJzvD^zRRJFNFVLxTPtDHLp9?;=+.LfJX@vRzj`lRZ|tXNDh|F^TvJXX|VpvzJh@BD@XnPpTV`F`^`z\Lbj~hR|THAAjhrxAAbXVBAAv|TjxTLDnNBxNfjXV`f\HvtBT~J~tl|VFhxVvz@N/'+),3XPfbn`PVzR|bjBPvt^Tj~xrjLf@`jjvNjZvtVlnJ``bBx|~zbLtrd\dVTDFxAA~TpJAAlx~vAAV\HhjDT|hJJjTnZXdLLDhfjRNJHVvXjnRT|RVBVn5;<;3'nJjdvl`lbJHrphlPzBdB~TrzrnHHB^ff~hl^L|FV`Tdxjz~`lrJVRpV|ZVdtAADNj~AAzdbvAAv~P`NrRxVPtNlD^NFBhBBx\Djp|FFTfrxhj|HNvn/- (!;\H\^fzdNnLJPBr@TvfHxDJpr~^HnhH`v\p@rdHNb\Zrvx~N|jjPLdvv@\fRbAAvRVvAA^^\pAAxvNXRDH``hnxXpVpDRr^zHhjpXZvbFjvzvxTxt|j4>7:9-dHrJr`BjHBH`xx|DjfJhPLRXvDj@|Rz`df`^PXpjlRHhjhl~`nR~xvFp@Ht~AAvd^VAApP`jAA\vlx|dLLxNHxx\hHZztLx\RzVT~`PLFlD|`b\Hfh)23,;,jlNF\HTd^^RFJbTBJtJj@D|tP`R@nTBR@p~Rj\x|NHJlljpDDpFzlPdxVXrJAAzlnBAAP|x~AALvFbnbXXZVvbjVrflbBB@jRH|PlbLT^|jDppV@rR%6#14 `\xD~~HfJJrlJRZ^RF^VNtVj`f|R^f~Lj^bbDjV^VnVfHh|ZNZhzdpR~tzzBAAfp\nAAbBbFAAt^v@|ttzhJHJVX\`~Jjhx^f|l|`XjbrDFVTvNb~H1$% 2-xJThlrJTXfLtxnjtRz`bTXt|JDnPRFBJl`FJlnjJh|BNbZXpNj@~`VrpxtV@AALr^JAAdtxDAAlrl@Rz\PRXRRdBHblL^vtldHJTBTZd|br~hhp@Tb0;(8+1tprBDTFJ~T~zBFl\FhjT~RrPbV\z\|VXzN^BDJzdjVTtff`X~Lxlnl\frjHhAAt|FDAAtbDxAAntf`zRP`frBTfX\xDvPT@v`dVfVppL^JX\Z\F\Lp9*'( %pnFxXlj^X~~xdnxtJhj~@J@rPDXj|@jXRBX^l~~lJvZhpXnFj^Jd`FzX\^LZAAFdvJAAzzFvAAvjx@bh\JjrvZR`xHtFlPZvLdtBFlzV\f~dBhhPDL ;6)#"@^vPTH|hLB~b^DhNP~PLnRL^RPZRTdFZPj~hvvzPH|RZN\|xfZJ\t~tndbfZAA\R~jAALttXAA@FdFP\dVnt^LhBpZlnj`VxNZB`\V@rZXHZFPDPZt:,?'86NfLbxnZTX|FF\l\vPpnrlpD|@LttvdfhXbNbF~PFxLZzVNXXRVRxbzT~|FbpAAHV^XAA`t^NAApXHpvdrtx@htJfFtzvTlR|HLlXTLDjN|\V||fthN*5)$#=JLHJpjbLX~RLxlnRLXDNr|FdLpLdfP`^RbRntJ~xbpX~Np\XrfLVpFzHzXJXAA^XJNAAxZnJAADNpH\Lhvhxjt\pNNVLrZ^HfpHP\tRF|nLlvDRR`V"#!-;"ldZP|tffj\djTtvVfDTl\r|BPbZH|XfLJVzhF^fJPztN^rnTRPZh^zVLbFzVAAb~DlAAJXTrAAlP\NBjd|vbb|Hfr@RFdnXpdR|zRTxt|rtrbdxDnn06$6"#p\~f|lvPt~^~|jzfNFbVLBLBZvh^|LFlVrxhLr`BzNrnTvzDD\jdBHx^ZPFBAAlbBLAAbXPFAApB\`xbl\`xHR~~BbzDTT@tDRdHhDpvPLNlhfd~zv$440!.ph`fvJvL~xlPBnpbrNFXxzZrj^~^PJfjnVbppRvdvv\ZbBbpHzdr@l`@@N^RAA\hLRAA@\LfAAlDJLr^Rfbx^`rnPlPhtx|`ZDnTLnndxhhNZ^ZDBX43.5*7\PFXDxF@Dz^\tn|N~@fvx@TtNBLl~\@bHjzdbvNvhrJl@z^pTnnlxv~Rb~pTAA^jvJAAbznFAAVTvdTt\xJfDNH\\PZxlnvtPRrvJZ~Db|B^Ht|\|Z: 8 4<dXdJf`vrxvb~h`XRrxtZftHf^x\\hDVF\pJFNRxPvBdNr~n|vptD\fHbb|rPAAP`\VAAtbzHAABh~X\HnJ\FZtZjRNLrzTDj`VJD@jPP@DtXlp^L@L4!=8??TRbJVPHRB@vZXLDTJ\`bTFVLnTD~rvVNB~V~jlnD\RDRrhvpJvHbDNhfffLNAAtj\NAAndVhAA`rhvbvBzJvRrV|xHjtF|xRft`dLvJjP`p\Pbx|PT7":;74v@VVDLZdzhZR|xDxl|zRhPFXLVvXfRtNhT@zDl`Nx~pXh~ztlzl@^J`Brn^fAAHbVJAA`btDAApttVdNL|NzJpVhndp\PTxb|~HZ^HVzHrnVNRR|~P2>>*!'^jtz^DrnLD`r`hFj`XxT~XjNJhNnX`\|`Dn|blplZnhptrVXBR@\\tT`BpljAAFTbPAAvftVAAbrXFpRFd^TTPx@fTDtjthHVrxd^Rprhr\\~VPzb`5%>21<\|d`xxPnHZRB~VfP^|jNPrfBhTRB\@bjt~N\pLnnhtt@l@bbtBrPPlDXbXnD