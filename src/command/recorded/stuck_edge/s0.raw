    ZVxVhhPPpr~VjJ\|Pn~VxTJh\|bl    pRTPDtVrVzNRd|^jrn`hzRLVtNDl    dNJpp\|~JjPbnDv@Zd|x`bnTVNjl    bvRrjtftPPlphBTRHRXLtZ^xVFNR    \HZtLr`V~DHtt@dXvrh`fvNB@bbv    TtDNZxPRndZ^hf\PF@tnFXj^fjpR    r^^`PhZDpvhfHhphvLBnbVZvFlLr    xbHRzDDRxtbd`lp\vP|jTlPbfLF^    Bjb|RFdRRFvDDFldffTtDNLp`^tJ    \LjtVLfpDj||TjJLbLxlnr@LfhF~    vdhtzvHL@rFPtXNfZT\lPLRPFZvv    P\^LlnNZzVBh@v@^|h^Dj~PDjXl~    bhvZtFLdpLZ\rTpnj^dnjTbVVXDJ    zRBTDv`dZdhh`vtpFJBF`bJDBJln    RzRRlLdHjbTvbHxJJTxn^V`f~LDj    |tHJ~Jf|LTppJl`\HfJRJjP`BRj\    nbvblbRHPL`bRdjlTdJbJhvDz`PX    |dHxZzRzbFxTh|dHBjxxHx~^`vdH    RDnxDRhjFTj|^Z\HdNBrdBrnffL|    NrtNFB\DvX|RjvnJ`lphTjLfvNVl    jDJjdLjRtlxV^NXPPVjBh|JXvzD@    xTBxV`tBNFPtr~LfRzZ|LhPPB|`j    jNnHZV^zXtXDBVrlN|fr^BXT@tD|    FBNHRBDNzPxxxjZzH@dtftXbDh`V    FlTFdnTvLB`dJHNjl~XVhBFvrvdj    Rjbj`FNlbjVl@xz|BlBlzflbVlZT    xtXvvnb~t^vL^LtlrrN\xrfjlX~L    \zD@p|FBVhpT\nVpXZ`RxRXlZtFJ    L`hRZHRfvPjPnvRtpBRRfhlFF~Pd    tJ@HHTj@Rv``ZHbZNbP\vhDvZRH|    r@^^jhpfDN|pNHVvhfT@dThtzXHz    rV\LnVRD@vxPXjJ@PTpzbvtrhNzF    |BbRhJzNvBv^j^VZbD@Z`n\`zXlH    hTJhN`h~dRzFRRVBtPzD`l|RPpnv    ZlXpzdhHbfn@plNtJnvt|^L\pbDN    jVt|bHf@tDZfZZZrF~^@z~dfHPhz    dfRzRZL|\pDVVFvNhFZzlTrFbJzB    d~|vrBJDPlxZZXXpXjHNHlR^lzDf    Bl^HB`HXNtJL^lr`HpRlNj^vPhj|    NH|rx^RZTT\VjjNH\bVpj`XLB\x^    |tfvtht@tfNnfJhBtHvt\DBNH@RB    rzJXxPdPfFxdvTPx`rXJ@fhhNjfH    V\P~TBXhJ^Vl^Bz|@D@bDtlrf^FH    FPzJ|RVzRlplpzt~tXZDdNF^R@@z    Vj^zr\JN@DFh`Nt\rFzjblvJXp^~    Z\rfj^Z`vrB~LB@FJbdBnbJTbN@V    hBf^pdJNBBjpVzlzBXz@z^r@N`zr    lhp~HbtBP`jjJTJxJJVTrnXNj`vv    `jh@FR^zXR@Z^dJl|FdZzD`XFTXX    HzX@L|zPDbxrpN`BFFlXftzxVJz^    @`rLvN|PB|@d@H`TRP^\JR`PVRff    N^d^xNfpJhNPlbpjfv^NZbfbtN@J    Xdh|JX^~bNHP@rx^VHFBVBrJp^rx    ~\~xzn|BzFhdfL\p@~n\Tt`FDTBH    PxpHlFrfDjTH\XhfPbZ`HvVTtHpt    df@RXbd~jTb^@vJHT\LN^@l\TndD    dx`VjhlRhVBhnNhTT@Xz^fpZ\`zj    Jfh~^H^nfZnXvzRFNBPPZBv|lTR\    nj^zxHFBnFHBH\j^bbtdHXLXP@bJ    DTX\Tp`TfRFZ\@dX^hbJH`TtlhNN    F|hLTr\`^f^bBZhBfn~b^dbvD^@t    tvZ~L@`zVRFHZlNVn|J@ztr~zJDD    FTzNt@fNtxBFv|VBnfjVt~T|lPDP    XnB`HBJzJFDT^|~`l\Tvvxv|~Xb^    VBP`pdXx@djftdfVVZnvR~xblTNJ    zjr`r@pXrbFPlpTBDxfflxTrtvpt    VXbLj~V\\t\|^@^n|J^XpbJ`\xlj    bV|JzNDffZXzL~FZRRPbFbDLFDRV    `f~vbXF\L^N\D\bnnhXXLPT@hJRn    \PnLZXpZvFNXvdBfpVpZVvXnpXd^    fb`VJXvNVhRrXxVVDbXNrbNXVDHD    nLH^TLVj`xjp\ZpJl|Z\BBPVTJbD    nll||hnv@BrVxPJHhTvLxNpDHJLD    ZP@~F~z@HfjPx`fNvPHPH|PNVDzh    pJFr@xZXhvrvRDzrtFxfn@lFjZJ`    LFljnrZdZprL~DddP^HTx~~hjrVh    NLvprNfzv|dpT|n^xPhV~^bFZVxd    BV~Ftd`hh^d~T||`vD@@BZTB~BJd    LTjJvJ@VfJ`HH~\rn@Zz~@ZLhT^z    FdTT@bDPFBFz|FvDbzlhlRrNxZPz    TlPvxrhHj`btH@FjDRtd`D|ZhlBr    dzT@Z`z^DRBt^`NFpzJbZZfDjrvZ    Zh^djn|v@bvXXlFBlXhJvdVRzz`\    XdZ@F~H`NdxX|dr\l~|@P@lZLVT`    x^hhFt^Zl|Zxl^V|TvN`\HnFRJRb    rXr~NRBJlnXRjtL`v\VpFHTdf`@p    bPX~^`BLnNBljNvfRzj~bf^l~|R~    P\LPPxJ|~PRJrfJlthlFRxpl^ntP    BbFzZ~tFfbLnD|JdV^BXt\DRRDjL    Ppt\HxLp~~L\N@FjVz`^ffVv``~X    jBpBX\pt`XlhTP`XHVNj~Xpf@f`^    J`n^z^HB~xt^@ThFNzDvbrzD@L~r    rZT\hF~hfZzTnFZl\p`Z|jTFBTn^    DNhRVh@r~ZTJ`JbvDBXjtdhrn~RP    HdHRpFlvLN@N|fLzz\TTtDRBBPbD    P\\Vfj\LbP~lHlR@X~lRnvTVhpht    vR\\BRDvNPbhjVj^NLTpHXhj\Xth    nFHD\\~vDd\B~|H\nndTDRFVZRtz    ph`|h|R~`@@npfVft^f~\hPZVHhf    \ZN\`xX@H@^\tvhr~DBtXp@NJBPh    \TbJ^XddVnfbpVBFXvlj@ZPTrplT    v@bvxbJxHHHxF`t\|ZP@hTP`^JJz    |FppRbRbX\JpvZLL@vbp@TjtH\TL    nPlRXRFLlj`~XVD`|`Vn@HvDP@r|    Lzh|brtHbZDNBN`L|VpvbxV|`HDX    ~TVRB\p^\Tp~`z`jdLjpNPt|BLp^    |Bl\^zHTDrV\\\TVN|j~FHfNVbt@    ^tlB~RPTTxLr`HR~TxH`RXF\fR|L    @@z\HbzxvBXBplVT`HBV\V^N~vbT    @NTfbZxD`vTR~L@pFn\`^vdvXT^B    `jtXx|JnjVzRnR~VXB`vFDHvV`J~    l@^ZRdLRBBFVftJVXZZ`|\^DltRj    RJffpJBRvZnpJx\TLZnJJnPXDNxV    bX^JldFJ|RbZhHv@vzjJnlXb|ZNJ    Pfrv@Lrx|VdB|d@dJDbX@zNTJ^fN    R^rZrxdD^DNb^xTLNtNBxFFdlvJT    @@\\HTrD`|nBVTVlNTrxtFTT^Lfx    btxfn\~@Zb|@Ft@L^^Z@B\~ZpDrb    `ZjT@PLJHTfpRXVfDVrBPPFxBvvn    TF`VztVpnxbh^HbT@PrvR~fzF^rv    nXfjd`bjrtvLxH`RFlZN@tXNtTdD    Xp~RNrNfnl|llZv^dHfp`ZjTj@\L    nPDXBtrzXnhtHNVTbZPHz^zFNdhl    |f`xprlZFF@xJz~@d^Jf~HjLdzH`    LxNZdhJxBHVR`bLfB`Jb@frrBpnZ    ~jp\fvZVTLnDVZF~\lzdPvJdrxF|    PPLRLVrXFDV`ZHzzP@ptzvJXjVzj    jDzX`jJN```zPVZBz|DpTxnxjx^B    xj|tr`l\\xhNHzDPLv^znHXthnRD    hLBfX~ZNJrzdrDnNTbb~\nDbDBZn    p`^bbnRpt`PXtBnZl\J^R@p^^LdF    PXFr\FrjN`^jvb`DZTJl|b@rzj^r    ^HTr~dj^^ZTdbrdD~z^jTlXnxBBP    Zl|HT^rTHlHlH@rRZ\HVhNrBj~z|    PPRj~~XdFJt|ZN\xNHFP|JtRXdPZ    `NlpptPHBVX`ZBfz\fB|LfXt`H^\    |nd\FPNBtTlLN@pn|~FrVb`~HX|x    Pr@rN`RJLtvllJdDl|^zdnFXldv@    VjjHnxZfDjDzH`HRlNdLx@\ZNdhV    ~DLRjx~zNNvXp@ttbZNnhZndB|L~