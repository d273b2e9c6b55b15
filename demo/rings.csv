form,d_angstrom,role
I,4.19,main
I,3.70,required
II,4.24,main
III,4.25,main
III,3.86,required
IV,4.35,main
IV,4.15,required
IV,3.97,optional
IV,3.81,optional
V,4.58,main
V,3.98,required
V,3.87,required
V,3.75,required
V,3.67,optional
V,5.40,optional
VI,4.59,main
VI,3.86,required
VI,3.70,required
VI,4.04,optional
VI,5.43,optional
